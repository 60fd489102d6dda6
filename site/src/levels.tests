import ./motion/frame { puddle_labels }
import ./rules/course { Course }
import ./rules/flow { Rush, pour, settle, slosh }
import ./rules/game { Game, Tip }
import ./rules/grid { Direction }
import ./rules/helpers { best_tips, chart_of, follow_hints, played }
import ./rules/water { Water }
import ./shapes/point { center_of }

test "each level's par is the fewest tips that win it" {
  level = levels[each(0..levels.size)]
  expect best_tips(Game(level.ear()))?.size == level.par
}

// If this holds everywhere, every count is the true fewest, and "no way" is true at any depth.
test "however a level is played, the solver counts one tip more than from the better next position" {
  set_time_limit(120s)
  level = levels[each(0..levels.size)]
  chart = chart_of(level.ear())
  for tips in [[]] + ways_to_every_position(level) {
    game = played(level.ear(), tips)
    if game.status() != :playing { continue }
    onward = Tip.all.filter_map(way => chart.tips_left(played(level.ear(), tips + [way])))
    best = follow_hints(chart, game)
    expect best?.size == chart.tips_left(game)
    expect best?.size == onward.min().map(count => count + 1)
    if best is some(rest) { expect played(level.ear(), tips + rest).status() == :dry }
  }
}

test "each level starts with its water at rest, and off the ticklish spot" {
  start = Game(levels[each(0..levels.size)].ear())
  var water = copy start.water
  expect settle(edit water, start.course)
    .all(rush => rush.paths.is_empty() and not game.tickles(rush))
}

test "no two levels share a name" {
  expect Set.of(levels.map(level => level.name)).size == levels.size
}

// The rules have to break a tie somehow, as when a drop is midway between two edges with no ridge.
// A player couldn't foresee that, so no level may depend on it. If one did, its mirror image would
// play differently.
test "however a level is played, its mirror image plays the same" {
  level = levels[each(0..levels.size)]
  twin = Level { ..level, sketch: mirrored(level.sketch) }
  for tips in ways_to_every_position(level) {
    game = played(level.ear(), tips)
    reflection = played(twin.ear(), tips.map(way => if way == :left { :right } else { :left }))
    expect game.status() == reflection.status()
    if game.status() == :playing {
      rows = depths(reflection.water, reflection.course).chunks(grid.width)
      expect depths(game.water, game.course) == rows.list().flat_map(row => row.reversed())
    }
  }
}

test "when a flap opens, it never matters which cells of a stretch held the drops" {
  level = levels[each(0..levels.size)]
  for tips in ways_to_every_position(level) {
    var game = played(level.ear(), tips[..tips.size - 1])
    for rush in game.tip(tips[tips.size - 1])
        .filter(rush => not rush.course.open_flaps.is_empty()) {
      if game.status() == :tickled { continue }
      expect outcome_when_packed(rush, rush.course.left()) == depths(rush.after, rush.course)
      expect outcome_when_packed(rush, rush.course.right()) == depths(rush.after, rush.course)
    }
  }
}

test "however a level is played, no puddle's number hides a ridge's arrow" {
  level = levels[each(0..levels.size)]
  ridges = level.ear().cells().filter(cell => level.ear().tile(cell) is :ridge(_))
  for tips in ways_to_every_position(level) {
    game = played(level.ear(), tips)
    if game.status() != :playing { continue }
    for label in puddle_labels(game.water, game.course) {
      expect ridges.all(ridge => (label.place - center_of(ridge)).length() > 0.6)
    }
  }
}

fn outcome_when_packed(rush: Rush, toward: Direction) -> List<Int> {
  var water = copy rush.before
  slosh(edit water, Course(rush.course.ear, toward))
  depths(pour(edit water, rush.course).after, rush.course)
}

// What the player can see: for each cell, the number of drops in its stretch.
fn depths(water: Water, course: Course) -> List<Int> {
  List.filled_by(grid.cell_count, cell => water.count_in(course.stretch(cell)))
}

// A sequence of tips for each move that can be made from each position that can be reached.
fn ways_to_every_position(level: Level) -> List<List<Tip>> {
  var ways = List<List<Tip>>(), seen = Set<(Direction, List<Int>)>()
  var waiting: List<(Game, List<Tip>)> = [(Game(level.ear()), [])]
  while waiting.pop() is some((game, tips)) {
    for way in Tip.all {
      var next = copy game
      _ = next.tip(way)
      ways.push(tips + [way])
      position = (next.course.down, depths(next.water, next.course))
      if next.status() == :playing and not seen.has(position) {
        seen.add(position)
        waiting.insert(0, (next, tips + [way]))
      }
    }
  }

  ways
}

fn mirrored(sketch: Str) -> Text {
  lines = sketch.lines().map(line => {
    marks = line.pad_end(2 * grid.width - 1).bytes.reversed()
    marks.map(mark => if mark == '<' { '>' } else if mark == '>' { '<' } else { mark }).utf8_lossy()
  })

  lines.join("\n")
}
