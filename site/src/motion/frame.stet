// What the inside of the ear looks like at one moment. Places and sizes are in cells.
import /site/src/rules/course { Course, end }
import /site/src/rules/grid { Cell, Direction }
import /site/src/rules/puddle { puddle_at, weight_at }
import /site/src/rules/water { Water }
import /site/src/shapes/point { Point, center_of, toward }
import /site/src/shapes/pool { Polygon, filled, troughs, visible_depth }

// How far a flap sags under a puddle that's nearly large enough.
const most_sag = 0.22

pub data Frame {
  down: Direction,
  pools: List<Polygon> = [],
  beads: List<Bead> = [],
  labels: List<Label> = [],
  swings: Map<Cell, F64> = Map(),  // For the flap under each cell: 0 is shut, and 1 is wide open.
}

// The number of drops in a puddle.
pub data Label { place: Point, drops: Int }

// A round piece of a drop that's running.
pub data Bead { place: Point, radius: F64 }

// Goes smoothly from 0 to 1, over `length` seconds from `start`.
pub fn ramp(time: F64, start: F64, length: F64) -> F64 {
  part = ((time - start) / length).clamp(0.0, 1.0)
  part * part * (3.0 - 2.0 * part)
}

// Water that was at rest, with the head turned by up to a quarter turn. It slides along each
// trough, and by the end of the turn it's standing in whole cells, just where the rules' `slosh`
// puts it.
pub fn leaning(water: Water, course: Course, turn: F64) -> Frame {
  gravity = toward(course.down).turned(-turn)
  on_end = turn.sin().abs()
  pools = troughs(course).filter(trough => water.count_in(trough) > 0).map(trough => {
    share = F64(water.count_in(trough)) / F64(trough.size)
    filled(trough, gravity, visible_depth(share) * (1.0 - on_end) + share * on_end)
  })

  var swings = sags(water, course)
  for _, edit swing in swings { swing *= 1.0 - on_end }
  labels = if on_end < 0.15 { puddle_labels(water, course) } else { [] }
  Frame { down: course.down, pools, labels, swings }
}

// One for each puddle, in the middle of its lowest trough.
pub fn puddle_labels(water: Water, course: Course) -> List<Label> {
  var found = List<Label>(), labeled = List<Cell>()
  for cell in course.ear.cells().sorted_by(cell => -grid.depth(cell, course.down)) {
    if labeled.has(cell) or not water.has(cell) { continue }
    puddle = puddle_at(water, course, cell)
    labeled.extend(puddle)
    trough = course.trough(cell)
    place = center_of(trough[0]).part_way_to(center_of(end(trough)), 0.5)
    found.push(Label { place, drops: water.count_in(puddle) })
  }

  found
}

pub fn sags(water: Water, course: Course) -> Map<Cell, F64> {
  var swings = Map<Cell, F64>()
  for cell in course.ear.cells() {
    :flap(needs) = course.ear.side(cell, course.down) else continue
    swings[cell] = most_sag * min(F64(weight_at(water, course, cell)) / F64(needs), 1.0)
  }

  swings
}
