// Where a straight line crosses the sides of an upright square.
import /site/src/rules/grid { Direction }
import ./point { Point, toward }

pub data Bounds { middle: Point, size: F64 }

// `part` is how much of the line comes before the side. It's negative if the line began beyond it.
pub data Crossing { side: Direction, part: F64 }

// The first side that a line crosses on its way out.
pub fn Bounds.exit(self, from: Point, to: Point) -> Crossing? {
  Direction.all.filter_map(side => @crossing(side, from, to)).min_by(found => found.part)
}

// It's none unless the line ends beyond this side, and isn't on its way back toward it.
fn Bounds.crossing(self, side: Direction, from: Point, to: Point) -> Crossing? {
  // These are all distances from the middle, toward that side.
  edge = @size / 2.0
  (start, end) = (toward(side).dot(from - @middle), toward(side).dot(to - @middle))
  if end <= edge or end < start { return none }

  // A line that runs along the outside has been beyond the side for ever.
  if end == start { return Crossing { side, part: -F64.infinity() } }
  Crossing { side, part: (edge - start) / (end - start) }
}

// The piece of a line that's inside, with the sides at which it was cut, if it was.
pub data Piece { from: Point, to: Point, enters_by: Direction?, leaves_by: Direction? }

pub fn Bounds.clip(self, from: Point, to: Point) -> Piece? {
  // A line comes in where it would go out if it were drawn backward.
  (entry, exit) = (@exit(to, from), @exit(from, to))
  (first, last) = (1.0 - (entry?.part else 1.0), exit?.part else 1.0)
  if first > last { return none }
  Piece {
    from: from.part_way_to(to, first),
    to: from.part_way_to(to, last),
    enters_by: entry?.side,
    leaves_by: exit?.side,
  }
}
