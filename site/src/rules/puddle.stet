// A puddle is all the water that's joined up. Its size is what presses on a flap.
import ./course { Course }
import ./grid { Cell, Direction }
import ./water { Water }

// Whether there's water lying in this cell. Even one drop spreads along the whole of its stretch.
pub fn is_awash(water: Water, course: Course, cell: Cell) -> Bool {
  claim result == any other: Cell { water.has(other) and course.share_a_stretch(cell, other) }

  water.has(cell) or course.stretch(cell).any(other => water.has(other))
}

// The cells of the puddle that covers `start`. There are none if that cell is dry.
pub fn puddle_at(water: Water, course: Course, start: Cell) -> List<Cell> {
  claim is_puddle(water, course, start, result)

  if not is_awash(water, course, start) { return [] }
  var cells: List<Cell> = [start], done = 0
  while done < cells.size {
    decreases grid.cell_count - done

    // The prover can find these for itself, but only by its longest search.
    invariant 0 <= done <= cells.size and is_joined_up(water, course, start, cells)
    invariant leaves_none_out(water, course, cells[..done], cells)

    // No cell is listed twice, so the list can't grow for ever.
    proof pigeonhole_in_range(cells, cell => cell, 0, grid.cell_count)
    for direction in Direction.all {
      next = course.ear.beyond(cells[done], direction) else continue
      if not cells.has(next) and is_awash(water, course, next) { cells.push(next) }
    }

    done += 1
  }

  cells
}

pub spec fn is_puddle(water: Water, course: Course, start: Cell, cells: [Cell]) -> Bool {
  if not is_awash(water, course, start) { return cells.is_empty() }
  is_joined_up(water, course, start, cells) and leaves_none_out(water, course, cells, cells)
}

// Every cell is under water, is listed once, and is reached from `start` through the ones before
// it.
spec fn is_joined_up(water: Water, course: Course, start: Cell, cells: [Cell]) -> Bool {
  cells.first() == start and every i in 0..cells.size {
    is_awash(water, course, cells[i])
      and (every j in 0..i { cells[j] != cells[i] })
      and (i == 0 or any j in 0..i { opens_onto(course, cells[j], cells[i]) })
  }
}

// All the water that touches `part` is in `cells`.
spec fn leaves_none_out(water: Water, course: Course, part: [Cell], cells: [Cell]) -> Bool {
  every cell in part {
    every direction: Direction {
      if course.ear.beyond(cell, direction) is some(next) and is_awash(water, course, next) {
        cells.has(next)
      }
    }
  }
}

spec fn opens_onto(course: Course, from: Cell, to: Cell) -> Bool {
  any direction: Direction { course.ear.beyond(from, direction) == to }
}

// How many drops are in the puddle that covers this cell.
pub fn weight_at(water: Water, course: Course, cell: Cell) -> Int {
  claim result == puddle_at(water, course, cell).count(other => water.has(other))

  water.count_in(puddle_at(water, course, cell))
}
