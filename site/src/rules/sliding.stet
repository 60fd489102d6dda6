// The rule for the water while the head turns, and what its proof needs. None of this runs.
import ./course { Course, Path, end, is_straight }
import ./grid { Cell }
import ./water { Water, is_moved }

// As the head turned to this course, no drop left the stretch that it had been lying in, unless
// that stretch had a way out. `lying` is the course before the turn, whichever way that went.
pub spec fn has_slid(before: Water, course: Course, after: Water) -> Bool {
  every lying: Course {
    every cell: Cell {
      if lying.ear == course.ear and lying.is_level(course.down) {
        keeps_its_drops(before, lying, cell, after)
      }
    }
  }
}

spec fn keeps_its_drops(before: Water, course: Course, cell: Cell, after: Water) -> Bool {
  (was, now) = (drops_in(before, course, cell), drops_in(after, course, cell))
  now == was or (now < was and has_way_out(course, cell))
}

spec fn drops_in(water: Water, course: Course, cell: Cell) -> Int {
  range_list(0, grid.cell_count)
    .count(other => water.has(other) and course.share_a_stretch(cell, other))
}

spec fn has_way_out(course: Course, cell: Cell) -> Bool {
  any other: Cell {
    course.share_a_stretch(cell, other) and course.is_way_out(other)
  }
}

// A drop that falls straight down has only slid.
pub proof fn slides(before: Water, course: Course, path: Path, after: Water) {
  require course.open_flaps.is_empty() and course.allows(path) and is_straight(path, course.down)
  require is_moved(before, course, path, after)
    and (course.is_way_out(end(path)) or not before.has(end(path)))
  claim has_slid(before, course, after)

  prove every lying: Course {
    every cell: Cell {
      if lying.ear == course.ear and lying.is_level(course.down) {
        keeps_its_drops(before, lying, cell, after)
      }
    }
  } by {
    was_one_stretch(course, path, lying)
    count_one_move(before, course, path, after, lying, cell)
  }
}

// A straight fall was a level stretch before the head turned.
proof fn was_one_stretch(course: Course, path: [Cell], lying: Course) {
  require path.size > 0 and course.allows(path) and is_straight(path, course.down)
  require course.open_flaps.is_empty() and lying.ear == course.ear and lying.is_level(course.down)
  claim lying.share_a_stretch(path[0], path[path.size - 1])

  if path.size > 1 { was_one_stretch(course, path[..path.size - 1], lying) }
}

// The count in a stretch loses the drop where it starts, and gains it where it stops.
proof fn count_one_move(
  before: Water,
  course: Course,
  path: Path,
  after: Water,
  lying: Course,
  cell: Cell,
) {
  require is_moved(before, course, path, after)
    and (course.is_way_out(end(path)) or not before.has(end(path)))
  claim drops_in(after, lying, cell)
    == drops_in(before, lying, cell)
      - Int(lying.share_a_stretch(cell, path[0]))
      + Int(lying.share_a_stretch(cell, end(path)) and not course.is_way_out(end(path)))

  cells = range_list(0, grid.cell_count)
  count_differs_at(
    cells,
    path[0],
    other => before.has(other) and lying.share_a_stretch(cell, other),
    other => other != path[0] and before.has(other) and lying.share_a_stretch(cell, other),
  )
  count_differs_at(
    cells,
    end(path),
    other => other != path[0] and before.has(other) and lying.share_a_stretch(cell, other),
    other => after.has(other) and lying.share_a_stretch(cell, other),
  )
}
