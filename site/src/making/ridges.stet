// What the check of a made ear's ridges is for. None of this runs.
import /site/src/rules/course { Course, flaps_leave_stretches_alone }
import /site/src/rules/grid { Cell, Direction, opposite }
import /site/src/rules/ridge { is_on_the_floor }
import /site/src/rules/room {
  both_sides_have_room, cups_are_full, has_room_unless_cups_are_full, ridge_has_room_when_dry,
}
import /site/src/rules/water { Water }
import ./check { Puzzle }

// A ridge that has room on both sides sends the odd drop along its arrow, as `splits_evenly`
// says. In an ear that can be played, nothing but full cups can take that room away.
pub proof fn ridges_work(
  puzzle: Puzzle,
  course: Course,
  water: Water,
  ridge: Cell,
  arrow: Direction,
) {
  require course.ear == puzzle.chart.ear and is_on_the_floor(course, ridge, arrow)
  claim both_sides_have_room(water, course, ridge)
    or cups_are_full(water, course, ridge, arrow)
    or cups_are_full(water, course, ridge, opposite(arrow))

  spec shut = Course(course.ear, course.down)
  flaps_leave_stretches_alone(course, shut)
  prove ridge_has_room_when_dry(course.ear, ridge) and is_on_the_floor(shut, ridge, arrow)
  has_room_unless_cups_are_full(water, course, ridge, course.left())
  has_room_unless_cups_are_full(water, course, ridge, course.right())
}
