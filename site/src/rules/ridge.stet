// How a ridge shares out the water that lands on it.
import ./course { Course }
import ./grid { Cell, Direction, opposite }

// The drops that have gone each way from one ridge, in one rush.
pub type Split { pub readonly along: Int = 0, pub readonly against: Int = 0 }
  // The shares are equal, or else the arrow's side has the one odd drop.
  claim @along == @against or @along == @against + 1

pub fn Split.new() -> Split { Split {} }

// Counts one more drop, and says which way it goes.
pub fn Split.send(edit self, arrow: Direction) -> Direction {
  claim result == arrow or result == opposite(arrow)
  claim @along == old @along + (if result == arrow { 1 } else { 0 })
  claim @against == old @against + (if result == arrow { 0 } else { 1 })

  if @along == @against {
    @along += 1
    arrow
  } else {
    @against += 1
    opposite(arrow)
  }
}

// The arrow of a ridge that's on this cell's floor. One that's on a wall or the roof does nothing.
pub fn arrow_at(course: Course, cell: Cell) -> Direction? {
  claim if result is some(arrow) { arrow == course.left() or arrow == course.right() }
  claim every arrow: Direction { (result == arrow) == is_on_the_floor(course, cell, arrow) }

  :ridge(arrow) = course.ear.tile(cell) else return none
  is_level = arrow == course.left() or arrow == course.right()
  if is_level and course.ear.side(cell, course.down) == :wall { arrow } else { none }
}

pub spec fn is_on_the_floor(course: Course, ridge: Cell, arrow: Direction) -> Bool {
  course.ear.tile(ridge) == :ridge(arrow)
    and course.is_level(arrow)
    and course.ear.side(ridge, course.down) == :wall
}
