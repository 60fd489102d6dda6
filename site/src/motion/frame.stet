// What the inside of the ear looks like at one moment. Places and sizes are in cells.
import /site/src/rules/course { Course, Path, end }
import /site/src/rules/grid { Cell, Direction }
import /site/src/rules/puddle { puddle_at, weight_at }
import /site/src/rules/water { Water }
import /site/src/shapes/point { Point, center_of, toward }
import /site/src/shapes/pool { Polygon, filled, stretches, visible_depth }

// How far a flap sags under a puddle that's nearly large enough.
const most_sag = 0.22

pub data Frame {
  down: Direction,
  pools: List<Polygon> = [],
  beads: List<Bead> = [],
  labels: List<Label> = [],
  swings: Map<Cell, F64> = Map(),  // For the flap under each cell: 0 is shut, and 1 is wide open.
}

// The number of drops in a puddle. `size` is that of its font.
pub data Label { place: Point, drops: Int, size: F64 = 0.5 }

// A round piece of a drop that's running.
pub data Bead { place: Point, radius: F64 }

// Goes smoothly from 0 to 1, over `length` seconds from `start`.
pub fn ramp(time: F64, start: F64, length: F64) -> F64 {
  part = ((time - start) / length).clamp(0.0, 1.0)
  part * part * (3.0 - 2.0 * part)
}

// Water that was at rest, with the head turned by up to a quarter turn. It slides along each
// stretch, and by the end of the turn it's standing in whole cells, just where the rules' `slosh`
// puts it.
pub fn leaning(water: Water, course: Course, turn: F64) -> Frame {
  gravity = toward(course.down).turned(-turn)
  on_end = turn.sin().abs()
  pools = stretches(course).filter(stretch => water.count_in(stretch) > 0).map(stretch => {
    share = F64(water.count_in(stretch)) / F64(stretch.size)
    filled(stretch, gravity, visible_depth(share) * (1.0 - on_end) + share * on_end)
  })

  var swings = sags(water, course)
  for _, edit swing in swings { swing *= 1.0 - on_end }
  labels = if on_end < 0.15 { puddle_labels(water, course) } else { [] }
  Frame { down: course.down, pools, labels, swings }
}

// One for each puddle.
pub fn puddle_labels(water: Water, course: Course) -> List<Label> {
  var found = List<Label>(), labeled = List<Cell>()
  for cell in course.ear.cells().sorted_by(cell => -grid.depth(cell, course.down)) {
    if labeled.has(cell) or not water.has(cell) { continue }
    puddle = puddle_at(water, course, cell)
    labeled.extend(puddle)
    found.push(label_for(course, puddle, course.stretch(cell), water.count_in(puddle)))
  }

  found
}

// A number goes in the middle of its puddle's lowest stretch, unless it would hide an arrow there.
// Then it takes the nearest cell that has none, or else a corner, which no arrow reaches.
fn label_for(course: Course, puddle: [Cell], lowest: Path, drops: Int) -> Label {
  middle = center_of(lowest[0]).part_way_to(center_of(end(lowest)), 0.5)
  ridges = puddle.filter(cell => course.ear.tile(cell) is :ridge(_)).map(center_of)
  places = ([middle] + puddle.map(center_of)).filter(
    place => ridges.all(ridge => (place - ridge).length() > 0.6)
  )
  if places.min_by(place => (place - middle).length()) is some(place) {
    return Label { place, drops }
  }

  corner = center_of(lowest[0]) + (toward(course.down) + toward(course.left())) * 0.5
  Label { place: corner, drops, size: if drops < 10 { 0.5 } else { 0.3 } }
}

pub fn sags(water: Water, course: Course) -> Map<Cell, F64> {
  var swings = Map<Cell, F64>()
  for cell in course.ear.cells() {
    :flap(needs) = course.ear.side(cell, course.down) else continue
    swings[cell] = most_sag * min(F64(weight_at(water, course, cell)) / F64(needs), 1.0)
  }

  swings
}
