// Every ear's fittings are read back from the canvas, and compared with the marks in its sketch.
import test_tabs { TestColor, wait }
import /site/src/helpers { open_ear }
import /site/src/levels { Level, levels }
import /site/src/motion/frame { puddle_labels, sags }
import /site/src/rules/game { Game, Tip }
import /site/src/rules/puddle { weight_at }
import /site/src/views/sight {
  Sight, glance, is_gold, is_gray, is_green, is_pink, look, wait_until_facing,
}

with test_tabs

// The mark in the sketch for this place, which is a cell or is halfway between two.
fn mark_at(level: Level, place: Point) -> u8 {
  (x, y) = ((place.x * 2.0).to_int_clamped(-1, 99), (place.y * 2.0).to_int_clamped(-1, 99))
  level.sketch.lines().get(y)?.bytes.get(x) else ' '
}

fn shortest_tour(level: Level) -> List<Tip> {
  for most in 3..20 {
    if tour(Game(level.ear()), [], most) is some(ways) { return ways }
  }

  panic("the level can't be turned every way up")
}

// Up to `most` tips that put the head each way up that isn't in `seen`, without ending the game.
fn tour(game: Game, seen: [Direction], most: Int) -> List<Tip>? {
  if game.status() != :playing { return none }
  if Direction.all.all(down => down == game.course.down or seen.has(down)) { return [] }
  if most == 0 { return none }
  for way in Tip.all {
    var next = copy game
    _ = next.tip(way)
    if tour(next, seen + [game.course.down], most - 1) is some(rest) { return [way] + rest }
  }

  none
}

// How many of a flap's two leaves are painted across the passage whose middle this is. They have to
// be gold if it's level, and gray if it's upright.
fn leaves_at(sight: Sight, middle: Point, passage: Direction) -> Int {
  is_level = passage == sight.down or passage == grid.opposite(sight.down)
  [-0.357, 0.357].count(aside => {
    color = sight.color(middle + toward(clockwise(passage)) * aside)
    if is_level { is_gold(color) } else { is_gray(color) }
  })
}

// An arrow floats clear of its ridge. It's wide just ahead of its middle, and narrow behind.
fn arrows_at(sight: Sight, cell: Cell) -> List<Direction> {
  Direction.all.filter(arrow => {
    var middle = center_of(cell)
    for floor in [clockwise(arrow), counterclockwise(arrow)] {
      if sight.ear.side(cell, floor) == :wall { middle -= toward(floor) * 0.13 }
    }

    is_green(sight.color(middle - toward(arrow) * 0.24)) and [-0.14, 0.14].all(aside => {
      wing = middle + toward(clockwise(arrow)) * aside
      is_green(sight.color(wing + toward(arrow) * 0.07))
        and not is_green(sight.color(wing - toward(arrow) * 0.14))
    })
  })
}

table arrows_for(mark: u8) -> List<Direction> {
  '^'  => [:up]
  '>'  => [:right]
  'v'  => [:down]
  '<'  => [:left]
  else => []
}

// These give a sentence for each thing that's painted wrongly.
fn wrong_shapes(sight: Sight, level: Level) -> List<Text> {
  var found = List<Text>()
  for cell in sight.ear.cells() {
    mark = mark_at(level, center_of(cell))
    arrows = arrows_at(sight, cell)
    if arrows != arrows_for(mark) {
      found.push("{cell} has the arrows {arrows.map(arrow => arrow.name).join(" ")}")
    }

    if is_pink(sight.color(center_of(cell), at(0.17, 0.15))) != (mark == '*') {
      found.push("{cell} has the wrong spot")
    }

    for passage in [Direction.right, :down] {
      middle = center_of(cell) + toward(passage) * 0.5
      if mark_at(level, middle) == ' ' { continue }
      leaves = leaves_at(sight, middle, passage)
      if leaves != (if mark_at(level, middle).is_digit() { 2 } else { 0 }) {
        found.push("{cell} has {leaves} leaves on its {passage.name} side")
      }
    }
  }

  found
}

fn wrong_numbers(sight: Sight, level: Level, game: Game) -> List<Text> {
  var found = List<Text>()
  for cell in sight.ear.cells() {
    for passage in [sight.down, clockwise(sight.down)] {
      middle = center_of(cell) + toward(passage) * 0.5
      needs = mark_at(level, middle).to_digit(10) else continue

      // The number sinks a little with a flap that has water on it.
      sag = if passage == sight.down {
        sags(game.water, game.course).get(cell) else 0.0
      } else {
        0.0
      }

      painted = sight.flap_number(middle + toward(passage) * 0.4 * sag) else -1
      if painted != needs { found.push("a flap of {needs} says {painted}") }
    }
  }

  for label in puddle_labels(game.water, game.course) {
    cell = sight.ear.cells()
        .min_by(cell => ((center_of(cell) - label.place).length() * 10.0).to_int_clamped(0, 999))
      else continue
    drops = weight_at(game.water, game.course, cell)
    painted = sight.puddle_number(label.place) else -1
    if painted != drops { found.push("a puddle of {drops} says {painted}") }
  }

  found
}

test "each ear is painted as it's sketched, with true numbers, whichever way up he is" {
  set_time_limit(120s)
  level = levels[each(0..levels.size)]
  ways = shortest_tour(level)
  var game = Game(level.ear()), seen = Set<Direction>()
  tab = open_ear(level.name)
  for i in 0..=ways.size {
    if i > 0 {
      _ = game.tip(ways[i - 1])
      tab.press(ways[i - 1].name)
      wait_until_facing(tab, game.course.down)
    }

    if seen.has(game.course.down) { continue }
    seen.add(game.course.down)
    expect look(
      tab,
      level.ear(),
      game.course.down,
      sight => wrong_shapes(sight, level) + wrong_numbers(sight, level, game),
    ) == []
  }
}

// How many rows of pixels have a match, in a square of this many cells round the place.
fn rows_with(sight: Sight, place: Point, size: F64, matches: fn(TestColor) -> Bool) -> Int {
  reach = (size * sight.cell_size / 2.0).to_int_clamped(0, 99)
  steps = List.filled_by(2 * reach + 1, i => F64(i - reach) / sight.cell_size)
  steps.count(y => steps.any(x => matches(sight.color(place, at(x, y)))))
}

test "at 360 by 640, The Labyrinth's flap numbers and arrows are large enough to read" {
  set_time_limit(120s)
  tab = open_ear("The Labyrinth")
  tab.resize(360, 640)
  wait(1s)
  sight = glance(tab, levels[17].ear(), :down)

  // Digits that are 11 pixels high are those of a 16 pixel font.
  for flap in [at(0.5, 2.0), at(6.5, 5.0), at(3.0, 5.5)] {
    expect rows_with(sight, flap, 0.42, color => color.r < 165) >= 11
  }

  for arrow in [at(2.13, 2.0), at(2.87, 2.0)] {
    expect rows_with(sight, arrow, 0.8, is_green) >= 16
  }
}
