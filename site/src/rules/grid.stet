// The squared paper that an ear is drawn on. It turns with the head, so its directions are those of
// a giant who is standing upright.

pub const width = 10
pub const cell_count = width * width

// Cells are numbered row by row, from the top left.
pub type Cell = Int where 0 <= it < cell_count

pub table Direction | dx: Int | dy: Int {
  up                | 0       | -1
  right             | 1       | 0
  down              | 0       | 1
  left              | -1      | 0
}

pub table clockwise(direction: Direction) -> Direction {
  :up    => :right
  :right => :down
  :down  => :left
  :left  => :up
}

pub fn opposite(direction: Direction) -> Direction { clockwise(clockwise(direction)) }
pub fn counterclockwise(direction: Direction) -> Direction { clockwise(opposite(direction)) }

pub fn column(cell: Cell) -> Int { cell % width }
pub fn row(cell: Cell) -> Int { cell / width }

pub fn cell_at(x: Int, y: Int) -> Cell? {
  if 0 <= x < width and 0 <= y < width { y * width + x } else { none }
}

pub fn neighbor(cell: Cell, direction: Direction) -> Cell? {
  cell_at(column(cell) + direction.dx, row(cell) + direction.dy)
}

// How far the cell lies in this direction. With the direction of gravity, that's how low it is.
pub fn depth(cell: Cell, direction: Direction) -> Int {
  column(cell) * direction.dx + row(cell) * direction.dy
}

// This is always positive, and shrinks with each step in this direction.
pub spec fn way_to_go(cell: Cell, direction: Direction) -> Int { width - depth(cell, direction) }
