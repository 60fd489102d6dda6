// The shape of water that's lying in a stretch.
import /site/src/rules/course { Course }
import /site/src/rules/grid { Cell }
import ./canal { lining }
import ./point { Point, at, center_of }

pub type Polygon = List<Point>

// Every stretch of the ear, as it lies in this course.
pub fn stretches(course: Course) -> List<List<Cell>> {
  left_ends = course.ear.cells().filter(cell => course.ear.beyond(cell, course.left()) is none)
  left_ends.map(cell => course.stretch(cell))
}

// How high to draw the water in a stretch that's this full. The wall hides the bottom and the top
// of each cell, so a thin puddle is raised to show above it, and a stretch that has room shows a
// gap.
pub fn visible_depth(share: F64) -> F64 {
  floor = lining * min(share * 20.0, 1.0)
  roof = lining * (share * 10.0 - 9.0).clamp(0.0, 1.0)
  floor + share * (1.0 - 2.0 * lining) + roof
}

// The lowest part of a row of cells, which has this share of their area and a level surface.
pub fn filled(cells: [Cell], gravity: Point, share: F64) -> Polygon {
  box = box_round(cells)
  if share >= 0.999 { return box }

  depths = box.map(corner => corner.dot(gravity))
  var high = depths.min() else 0.0, low = depths.max() else 0.0
  wanted = area(box) * share
  for _ in 0..12 {
    surface = (high + low) / 2.0
    if area(part_below(box, gravity, surface)) > wanted { high = surface } else { low = surface }
  }

  part_below(box, gravity, low)
}

// It's a hair too large, so that there's no seam between one stretch's water and the next's.
fn box_round(cells: [Cell]) -> Polygon {
  (first, last) = (center_of(cells[0]), center_of(cells[cells.size - 1]))
  (left, right) = (min(first.x, last.x) - 0.505, max(first.x, last.x) + 0.505)
  (top, bottom) = (min(first.y, last.y) - 0.505, max(first.y, last.y) + 0.505)
  [at(left, top), at(right, top), at(right, bottom), at(left, bottom)]
}

fn part_below(polygon: [Point], gravity: Point, surface: F64) -> Polygon {
  var part = List<Point>()
  for i, corner in polygon {
    next = polygon[(i + 1) % polygon.size]
    (here, there) = (corner.dot(gravity) - surface, next.dot(gravity) - surface)
    if here >= 0.0 { part.push(corner) }
    if (here >= 0.0) != (there >= 0.0) {
      part.push(corner.part_way_to(next, here / (here - there)))
    }
  }

  part
}

pub fn area(polygon: [Point]) -> F64 {
  var twice = 0.0
  for i, corner in polygon {
    next = polygon[(i + 1) % polygon.size]
    twice += corner.x * next.y - next.x * corner.y
  }

  twice / 2.0
}
