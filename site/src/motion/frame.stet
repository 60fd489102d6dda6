// What the inside of the ear looks like at one moment. Places and sizes are in cells.
import /site/src/rules/course { Course }
import /site/src/rules/grid { Cell, Direction }
import /site/src/rules/puddle { puddle_at, weight_at }
import /site/src/rules/water { Water }
import /site/src/shapes/point { Point, center_of, toward }
import /site/src/shapes/pool { Polygon, still_pools }

// How far a flap sags under a puddle that's nearly large enough.
const most_sag = 0.22

pub data Frame {
  down: Direction,
  pools: List<Polygon> = [],
  labels: List<Label> = [],
  swings: Map<Cell, F64> = Map(),  // For the flap under each cell: 0 is shut, and 1 is wide open.
}

// The number of drops in a puddle.
pub data Label { place: Point, drops: Int }

pub fn still(water: Water, course: Course) -> Frame {
  Frame {
    down: course.down,
    pools: still_pools(water, course),
    labels: puddle_labels(water, course),
    swings: sags(water, course),
  }
}

// One for each puddle, in the middle of its lowest trough.
pub fn puddle_labels(water: Water, course: Course) -> List<Label> {
  var found = List<Label>(), labeled = List<Cell>()
  for cell in course.ear.cells().sorted_by(cell => -grid.depth(cell, course.down)) {
    if labeled.has(cell) or not water.has(cell) { continue }
    puddle = puddle_at(water, course, cell)
    labeled.extend(puddle)
    trough = course.trough(cell)
    place = center_of(trough[(trough.size - 1) / 2]) + toward(course.down) * 0.06
    found.push(Label { place, drops: water.count_in(puddle) })
  }

  found
}

pub fn sags(water: Water, course: Course) -> Map<Cell, F64> {
  var swings = Map<Cell, F64>()
  for cell in course.ear.cells() {
    :flap(needs) = course.ear.side(cell, course.down) else continue
    swings[cell] = most_sag * min(F64(weight_at(water, course, cell)) / F64(needs), 1.0)
  }

  swings
}
