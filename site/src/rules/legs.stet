// The legs that a drop's path is made of. Each starts where the drop is, and is none if it leads
// nowhere.
import ./course { Course, Path, end }
import ./grid { Cell, Direction, depth, opposite }
import ./water { Water }

// The path along the floor and over the first edge that has room under it.
pub fn way_over_edge(water: Water, course: Course, cell: Cell, direction: Direction) -> Path? {
  claim if result is some(leg) { course.allows(leg) and leg[0] == cell }

  var path: Path = [cell]
  while not course.is_way_out(end(path)) {
    if course.step(end(path), course.down) is some(below) and has_room(water, course, below) {
      path.push(below)
      break
    }

    path.push(try course.step(end(path), direction))
  }

  path
}

// Water finds its own level. This is the path down through a puddle, and up to the lowest place
// with room on its far side, as round a U-bend. That place has to be lower than the drop is now.
pub fn way_under(water: Water, course: Course, start: Cell) -> Path? {
  claim if result is some(leg) { course.allows(leg) and leg[0] == start }

  surface = depth(start, course.down)
  var paths: List<Path> = [[start]], outlets = List<Path>(), done = 0
  while done < paths.size {
    invariant all_start_at(course, paths, start) and all_start_at(course, outlets, start)

    path = copy paths[done]
    done += 1
    for direction in [course.down, course.left(), course.right(), opposite(course.down)] {
      next = course.step(end(path), direction) else continue
      is_under = depth(next, course.down) > surface
      if not is_under and direction == opposite(course.down) { continue }
      if paths.any(other => end(other) == next) { continue }
      if is_under and has_room(water, course, next) {
        outlets.push(path + [next])
      } else {
        paths.push(path + [next])
      }
    }
  }

  outlets.min_by(path => (-depth(end(path), course.down), path.size))
}

spec fn all_start_at(course: Course, paths: [Path], start: Cell) -> Bool {
  every path in paths { course.allows(path) and path[0] == start }
}

fn has_room(water: Water, course: Course, cell: Cell) -> Bool {
  not water.has(cell) or way_to_room(water, course, cell) is not none
}

// The path to the nearest dry cell in the same trough.
pub fn way_to_room(water: Water, course: Course, cell: Cell) -> Path? {
  claim if result is some(leg) {
    course.allows(leg) and leg[0] == cell and not water.has(end(leg))
  }

  shorter(
    way_to_dry(water, course, cell, course.left()),
    way_to_dry(water, course, cell, course.right()),
  )
}

fn way_to_dry(water: Water, course: Course, cell: Cell, direction: Direction) -> Path? {
  claim if result is some(leg) {
    course.allows(leg) and leg[0] == cell and not water.has(end(leg))
  }

  var path: Path = [cell]
  while water.has(end(path)) { path.push(try course.step(end(path), direction)) }
  path
}

// A tie goes to the first.
pub fn shorter(take first: Path?, take second: Path?) -> Path? {
  if first is some(a) and second is some(b) and b.size < a.size { return second }
  if first is none { second } else { first }
}
