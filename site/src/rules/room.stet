// What it means for the side of a ridge to have room, as README.md says it. None of this runs.
import ./course { Course }
import ./ear { Ear }
import ./grid { Cell, Direction }
import ./ridge { is_on_the_floor }
import ./water { Water }

// With the water as it is, a drop could leave the stretch somewhere in this direction.
pub spec fn side_has_room(water: Water, course: Course, cell: Cell, direction: Direction) -> Bool {
  any edge: Cell {
    course.lies_ahead(cell, edge, direction) and is_edge(water, course, edge)
  }
}

pub spec fn both_sides_have_room(water: Water, course: Course, cell: Cell) -> Bool {
  side_has_room(water, course, cell, course.left())
    and side_has_room(water, course, cell, course.right())
}

// An edge is a way out, or an opening in the floor whose cup isn't full.
pub spec fn is_edge(water: Water, course: Course, cell: Cell) -> Bool {
  course.is_way_out(cell)
    or (course.step(cell, course.down) is some(below) and is_part_dry(water, course, below))
}

// This cell's stretch has a dry cell, so a cup there isn't full.
pub spec fn is_part_dry(water: Water, course: Course, cell: Cell) -> Bool {
  any other: Cell { course.share_a_stretch(cell, other) and not water.has(other) }
}

// The side would have room if there were no water in the ear. A flap doesn't count.
pub spec fn side_has_room_when_dry(course: Course, cell: Cell, way: Direction) -> Bool {
  any edge: Cell {
    course.lies_ahead(cell, edge, way)
      and (course.is_way_out(edge) or course.ear.side(edge, course.down) == :open)
  }
}

// Whichever way up a ridge in this cell is on the floor, both its sides have room in a dry ear.
pub spec fn ridge_has_room_when_dry(ear: Frozen<Ear>, cell: Cell) -> Bool {
  every down: Direction {
    course = Course(ear, down)
    if any arrow: Direction { is_on_the_floor(course, cell, arrow) } {
      side_has_room_when_dry(course, cell, course.left())
        and side_has_room_when_dry(course, cell, course.right())
    }
  }
}

// There's an opening in the floor in this direction, and every stretch that's under one is full.
pub spec fn cups_are_full(water: Water, course: Course, cell: Cell, way: Direction) -> Bool {
  (any hole: Cell {
    course.lies_ahead(cell, hole, way) and course.ear.side(hole, course.down) == :open
  })
    and every hole: Cell {
      if course.lies_ahead(cell, hole, way) and course.step(hole, course.down) is some(below) {
        not is_part_dry(water, course, below)
      }
    }
}

pub proof fn has_room_unless_cups_are_full(
  water: Water,
  course: Course,
  cell: Cell,
  way: Direction,
) {
  require side_has_room_when_dry(course, cell, way)
  claim side_has_room(water, course, cell, way) or cups_are_full(water, course, cell, way)
}
