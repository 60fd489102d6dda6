// The legs that a drop's path is made of. Each starts where the drop is, and is none if it leads
// nowhere.
import ./course { Course, Path, end }
import ./grid { Cell, Direction, depth, neighbor, opposite }
import ./room { is_edge, is_part_dry, side_has_room }
import ./water { Water }

// The path along the floor and over the first edge whose cup isn't full.
pub fn way_over_edge(water: Water, course: Course, cell: Cell, direction: Direction) -> Path? {
  proved require course.is_level(direction)
  claim if result is some(leg) { course.allows(leg) and leg[0] == cell }
  claim (result is not none) == side_has_room(water, course, cell, direction)
  claim if result is some(leg) { course.is_way_out(end(leg)) or descends(water, course, leg) }
  claim if result is some(leg)
      and not course.is_way_out(cell)
      and course.ear.side(cell, course.down) == :wall {
    leg.size > 1 and neighbor(cell, direction) == leg[1]
  }

  claim if result is some(leg) { flies_past(water, course, leg) }

  var path: Path = [cell]
  while not course.is_way_out(end(path)) {
    decreases grid.way_to_go(end(path), direction)
    invariant every passed in path { course.lies_ahead(cell, passed, direction) }
    invariant every other: Cell {
      if course.lies_ahead(cell, other, direction)
          and depth(other, direction) < depth(end(path), direction) {
        not is_edge(water, course, other)
      }
    }

    if course.step(end(path), course.down) is some(below) and has_dry_cell(water, course, below) {
      path.push(below)
      break
    }

    path.push(try course.step(end(path), direction))
  }

  path
}

// A drop lands where it starts, and wherever it falls or rises into a stretch that isn't full.
pub spec fn lands_at(water: Water, course: Course, path: [Cell], i: Int) -> Bool {
  i == 0
    or (depth(path[i - 1], course.down) != depth(path[i], course.down)
      and is_part_dry(water, course, path[i]))
}

// The leg ends by landing lower than it began.
pub spec fn descends(water: Water, course: Course, leg: Path) -> Bool {
  depth(end(leg), course.down) > depth(leg[0], course.down)
    and lands_at(water, course, leg, leg.size - 1)
}

// It lands nowhere between its two ends.
pub spec fn flies_past(water: Water, course: Course, leg: Path) -> Bool {
  every i in 1..leg.size - 1 { not lands_at(water, course, leg, i) }
}

// Water finds its own level. This is the path down through a puddle, and up to the lowest place on
// its far side that isn't full, as round a U-bend. That has to be lower than the drop is now.
pub fn way_under(water: Water, course: Course, start: Cell) -> Path? {
  claim if result is some(leg) { course.allows(leg) and leg[0] == start }
  claim if result is some(leg) {
    descends(water, course, leg) and flies_past(water, course, leg)
  }

  surface = depth(start, course.down)
  var paths: List<Path> = [[start]], outlets = List<Path>(), done = 0
  while done < paths.size {
    decreases grid.cell_count - done

    // No two paths end in the same cell, so there can't be more of them than cells.
    invariant paths.all_distinct(path => end(path))
    invariant all_start_at(course, paths, start) and all_start_at(course, outlets, start)
    invariant every path in paths { is_submerged(water, course, path) }
    invariant every leg in outlets {
      descends(water, course, leg) and flies_past(water, course, leg)
    }

    proof pigeonhole_in_range(paths, path => end(path), 0, grid.cell_count)
    path = copy paths[done]
    done += 1
    for direction in [course.down, course.left(), course.right(), opposite(course.down)] {
      next = course.step(end(path), direction) else continue
      is_under = depth(next, course.down) > surface
      if not is_under and direction == opposite(course.down) { continue }
      if paths.any(other => end(other) == next) { continue }
      if is_under and has_dry_cell(water, course, next) {
        outlets.push(path + [next])
      } else {
        paths.push(path + [next])
      }
    }
  }

  outlets.min_by(path => (-depth(end(path), course.down), path.size))
}

spec fn all_start_at(course: Course, paths: [Path], start: Cell) -> Bool {
  every path in paths { course.allows(path) and path[0] == start }
}

// The path hasn't landed since it set out, and is level with its start or else in a full stretch.
spec fn is_submerged(water: Water, course: Course, path: Path) -> Bool {
  (every i in 1..path.size { not lands_at(water, course, path, i) })
    and depth(end(path), course.down) >= depth(path[0], course.down)
    and (depth(end(path), course.down) == depth(path[0], course.down)
      or not is_part_dry(water, course, end(path)))
}

fn has_dry_cell(water: Water, course: Course, cell: Cell) -> Bool {
  claim result == is_part_dry(water, course, cell)

  not water.has(cell) or way_to_nearest_dry(water, course, cell) is not none
}

// The path to the nearest dry cell in the same stretch.
pub fn way_to_nearest_dry(water: Water, course: Course, cell: Cell) -> Path? {
  claim if result is some(leg) {
    course.allows(leg) and leg[0] == cell and not water.has(end(leg))
  }

  claim if result is some(leg) {
    every passed in leg { course.share_a_stretch(cell, passed) }
  }

  claim (result is not none) == is_part_dry(water, course, cell)

  shorter(
    way_to_dry(water, course, cell, course.left()),
    way_to_dry(water, course, cell, course.right()),
  )
}

fn way_to_dry(water: Water, course: Course, cell: Cell, direction: Direction) -> Path? {
  proved require course.is_level(direction)
  claim if result is some(leg) {
    course.allows(leg) and leg[0] == cell and not water.has(end(leg))
  }

  claim if result is some(leg) {
    every passed in leg { course.share_a_stretch(cell, passed) }
  }

  claim if result is none {
    every other: Cell {
      water.has(other) or not course.lies_ahead(cell, other, direction)
    }
  }

  var path: Path = [cell]
  while water.has(end(path)) {
    decreases grid.way_to_go(end(path), direction)
    invariant every passed in path { course.lies_ahead(cell, passed, direction) }
    invariant every other: Cell {
      if course.lies_ahead(cell, other, direction)
          and depth(other, direction) < depth(end(path), direction) {
        water.has(other)
      }
    }

    path.push(try course.step(end(path), direction))
  }

  path
}

// A tie goes to the first.
pub fn shorter(take first: Path?, take second: Path?) -> Path? {
  if first is some(a) and second is some(b) and b.size < a.size { return second }
  if first is none { second } else { first }
}
