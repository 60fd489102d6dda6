import /site/src/rules/grid { Cell, Direction }

// A position or an offset, with y pointing down the screen.
pub data Point { x: F64 = 0.0, y: F64 = 0.0 }
pub Point is vector

pub fn at(x: F64, y: F64) -> Point { Point { x, y } }

// Angles are in radians, clockwise from the right.
pub fn polar(angle: F64, length: F64) -> Point { at(angle.cos(), angle.sin()) * length }

// Inside an ear, lengths are measured in cells.
pub fn center_of(cell: Cell) -> Point { at(F64(grid.column(cell)), F64(grid.row(cell))) }
pub fn toward(direction: Direction) -> Point { at(F64(direction.dx), F64(direction.dy)) }

pub fn Point.length(self) -> F64 { @x.hypot(@y) }
pub fn Point.angle(self) -> F64 { @y.atan2(@x) }
pub fn Point.dot(self, other: Point) -> F64 { @x * other.x + @y * other.y }
pub fn Point.part_way_to(self, other: Point, part: F64) -> Point { self + (other - self) * part }

pub fn Point.turned(self, angle: F64) -> Point {
  at(@x * angle.cos() - @y * angle.sin(), @x * angle.sin() + @y * angle.cos())
}

// An SVG path that rounds off every corner of this polygon.
pub fn rounded(corners: [Point]) -> Text {
  var path = ""
  for i, corner in corners {
    if i == 0 {
      path.add("M{written(corner.part_way_to(corners[corners.size - 1], 0.5))}")
    }

    next = corners[(i + 1) % corners.size]
    path.add("Q{written(corner)} {written(corner.part_way_to(next, 0.5))}")
  }

  path + "Z"
}

fn written(point: Point) -> Text { "{point.x.to_fixed(3)} {point.y.to_fixed(3)}" }
