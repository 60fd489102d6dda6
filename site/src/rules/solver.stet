// Finds the way to a dry ear, for pars and hints, and to tell the player when there isn't one.
import ./ear { Ear }
import ./game { Game, Position, Tip }

// An ear that has more positions than this is too tangled to chart.
pub const most_positions = 10_000

// Every position that play can reach in one ear, so that no search is left to do during a game.
// They're numbered in the order that they were found, and the first is the start.
pub type Chart {
  pub readonly ear: Frozen<Ear>,
  positions: Set<Position>,
  forks: List<Fork>,
  counts: List<Int?>,  // The fewest tips that win from each, or none if none do.
}

// The positions that the two tips lead to.
data Fork { left: Int, right: Int }

// It's none if the ear is too tangled.
pub fn Chart.of(ear: Ear, most: Int = most_positions) -> Chart? {
  start = Game(ear)
  var positions = Set<Position>(), forks = List<Fork>()
  positions.add(start.position())
  while forks.size < positions.size {
    if positions.size > most { return none }
    from = copy positions.key_at(forks.size)
    left = number_of(edit positions, from.after(start.course.ear, :left))
    right = number_of(edit positions, from.after(start.course.ear, :right))
    forks.push(Fork { left, right })
  }

  Chart { ear: start.course.ear, positions, forks, counts: count_back(positions, forks) }
}

fn number_of(edit positions: Set<Position>, position: Position) -> Int {
  if positions.position(position) is some(number) { return number }
  positions.add(position)
  positions.size - 1
}

// Each round finds the positions that are one tip further from a dry ear.
fn count_back(positions: Set<Position>, forks: [Fork]) -> List<Int?> {
  var counts = List<Int?>()
  for i in 0..forks.size {
    counts.push(if positions.key_at(i).is_dry() { 0 } else { none })
  }

  var tips = 0
  while counts.has(tips) {
    for i, fork in forks {
      if counts[i] is none and (counts[fork.left] == tips or counts[fork.right] == tips) {
        counts[i] = tips + 1
      }
    }

    tips += 1
  }

  counts
}

// The fewest tips that win from the start.
pub fn Chart.par(self) -> Int? { @counts[0] }

// The fewest tips that win from here, or none if the water is stranded or the game is lost.
pub fn Chart.tips_left(self, game: Game) -> Int? { @counts[@number_at(game)] }

// The first of those tips.
pub fn Chart.best_tip(self, game: Game) -> Tip {
  here = @number_at(game)
  if @counts[@forks[here].left] is some(rest) and @counts[here] == rest + 1 {
    :left
  } else {
    :right
  }
}

fn Chart.number_at(self, game: Game) -> Int {
  @positions.position(game.position()) else panic("the game is in another ear")
}
