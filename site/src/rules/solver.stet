// Finds the way to a dry ear, for pars and hints, and to tell the player when there isn't one.
import ./ear { Ear }
import ./game { Game, Position, Tip }

// An ear that has more positions than this is too tangled to chart.
pub const most_positions = 10_000

// Every position that play can reach in one ear, so that no search is left to do during a game.
// They're numbered in the order that they were found, and the first is the start.
pub type Chart {
  pub readonly ear: Frozen<Ear>,
  positions: Set<Position>,
  forks: List<Fork>,
  counts: List<Int?>,  // The fewest tips that win from each, or none if none do.
}
  claim @positions.size == @forks.size == @counts.size and @counts.size > 0
  claim @positions.key_at(0) == Game(@ear.value).position()
  claim are_linked(@ear, @positions, @forks)
  claim every i in 0..@forks.size { is_exact(@positions, @forks, @counts, i) }

// The positions that the two tips lead to.
data Fork { left: Int, right: Int }

// It's none if the ear is too tangled.
pub fn Chart.of(ear: Ear, most: Int = most_positions) -> Chart? {
  claim if result is some(chart) { chart.ear.value == ear }

  start = Game(ear)
  var positions = Set<Position>(), forks = List<Fork>()
  positions.add(start.position())
  while forks.size < positions.size {
    invariant positions.key_at(0) == start.position()
    invariant are_linked(start.course.ear, positions, forks)

    if positions.size > most { return none }
    from = copy positions.key_at(forks.size)
    left = number_of(edit positions, from.after(start.course.ear, :left))
    right = number_of(edit positions, from.after(start.course.ear, :right))
    forks.push(Fork { left, right })
  }

  Chart { ear: start.course.ear, positions, forks, counts: count_back(positions, forks) }
}

fn number_of(edit positions: Set<Position>, position: Position) -> Int {
  claim 0 <= result < positions.size and positions.key_at(result) == position
  claim positions.size >= old positions.size
  claim every i in 0..old positions.size { positions.key_at(i) == (old positions).key_at(i) }

  if positions.position(position) is some(number) { return number }
  positions.add(position)
  positions.size - 1
}

// Each round finds the positions that are one tip further from a dry ear.
fn count_back(positions: Set<Position>, forks: [Fork]) -> List<Int?> {
  proved require positions.size == forks.size
  proved require every fork in forks {
    0 <= fork.left < forks.size and 0 <= fork.right < forks.size
  }

  claim result.size == forks.size
  claim every i in 0..forks.size { is_exact(positions, forks, result, i) }

  var counts = List<Int?>()
  for i in 0..forks.size {
    counts.push(if positions.key_at(i).is_dry() { 0 } else { none })
  }

  var tips = 0
  while counts.has(tips) {
    invariant every j in 0..forks.size {
      is_enough(positions, forks, counts, j)
        and is_fewest(forks, counts, j, tips)
        and (counts[j] else 0) <= tips
    }

    for i, fork in forks {
      invariant counts.size == forks.size

      // The positions that this round has passed are right for one tip more than the rest.
      invariant every j in 0..forks.size {
        is_enough(positions, forks, counts, j)
          and is_fewest(forks, counts, j, if j < i { tips + 1 } else { tips })
          and (counts[j] else 0) <= tips + 1
      }

      if counts[i] is none and (counts[fork.left] == tips or counts[fork.right] == tips) {
        counts[i] = tips + 1
      }
    }

    tips += 1
  }

  counts
}

// The fewest tips that win from the start.
pub fn Chart.par(self) -> Int? { @counts[0] }

// The fewest tips that win from here, or none if the water is stranded or the game is lost.
pub fn Chart.tips_left(self, game: Game) -> Int? {
  claim result == @count_at(game.position())
  claim (result == 0) == (game.status() == :dry) and (result else 0) >= 0

  @counts[@number_at(game)]
}

// The first of those tips.
pub fn Chart.best_tip(self, game: Game) -> Tip {
  require @positions.has(game.position())
  claim if @count_at(game.position()) is some(tips) and tips > 0 {
    game.status() == :playing and @count_at(game.position().after(@ear, result)) == tips - 1
  }

  here = @number_at(game)
  if @counts[here] is some(tips) and @counts[@forks[here].left] == tips - 1 {
    :left
  } else {
    :right
  }
}

fn Chart.number_at(self, game: Game) -> Int {
  require @positions.has(game.position())

  @positions.position(game.position()) else never
}

// What the chart says of the start, and of each tip from there on. par.stet puts them together.
pub spec fn Chart.has(self, position: Position) -> Bool { @positions.has(position) }

pub spec fn Chart.count_at(self, position: Position) -> Int? {
  opaque
  if @positions.position(position) is some(number) { @counts[number] } else { none }
}

pub proof fn starts_at_par(chart: Chart) {
  spec start = Game(chart.ear.value).position()
  claim chart.has(start) and chart.count_at(start) == chart.par()
}

pub proof fn counts_down(chart: Chart, position: Position, way: Tip) {
  require chart.has(position)

  spec next = position.after(chart.ear, way)
  claim chart.has(next)
  claim if chart.count_at(next) is some(rest) {
    chart.count_at(position) is some(tips) and tips <= rest + 1
  }

  spec here = chart.positions.position(position) else 0
  spec there = if way == :left { chart.forks[here].left } else { chart.forks[here].right }
  prove chart.positions.key_at(here) == position and chart.positions.key_at(there) == next
}

spec fn are_linked(ear: Frozen<Ear>, positions: Set<Position>, forks: [Fork]) -> Bool {
  forks.size <= positions.size and every i, fork in forks {
    0 <= fork.left < positions.size
      and 0 <= fork.right < positions.size
      and positions.key_at(fork.left) == positions.key_at(i).after(ear, :left)
      and positions.key_at(fork.right) == positions.key_at(i).after(ear, :right)
  }
}

spec fn is_exact(positions: Set<Position>, forks: [Fork], counts: [Int?], i: Int) -> Bool {
  is_enough(positions, forks, counts, i) and every next in [forks[i].left, forks[i].right] {
    if counts[next] is some(rest) { counts[i] is some(tips) and tips <= rest + 1 }
  }
}

// The count is 0 just for a dry ear, and otherwise some tip takes one off it.
spec fn is_enough(positions: Set<Position>, forks: [Fork], counts: [Int?], i: Int) -> Bool {
  (counts[i] == 0) == positions.key_at(i).is_dry()
    and if counts[i] is some(tips) and tips != 0 {
      tips > 0 and (counts[forks[i].left] == tips - 1 or counts[forks[i].right] == tips - 1)
    }
}

// No tip that leads to a count under `limit` takes more than one off.
spec fn is_fewest(forks: [Fork], counts: [Int?], i: Int, limit: Int) -> Bool {
  every next in [forks[i].left, forks[i].right] {
    if counts[next] is some(rest) and rest < limit { counts[i] is some(tips) and tips <= rest + 1 }
  }
}
