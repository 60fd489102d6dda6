// An ear as the water finds it, with gravity pulling one way. This says where a drop is able to go.
import ./ear { Ear }
import ./grid { Cell, Direction, cell_count, clockwise, counterclockwise, neighbor }
import ./puddle { weight_at }
import ./water { Water }

// The cells that a drop passes through, starting with the one that it's in.
pub type Path = List<Cell> where it.size > 0

pub fn end(path: Path) -> Cell { path[path.size - 1] }

pub type Course {
  pub readonly ear: Frozen<Ear>,
  pub readonly down: Direction,
  pub readonly open_flaps: List<Cell> = [],  // Each is named by the cell whose floor it is.
}

// Every flap starts shut.
pub fn Course.new(ear: Frozen<Ear>, down: Direction) -> Course {
  claim result.open_flaps.is_empty()

  Course { ear, down }
}

// The same course, with each flap open that has a large enough puddle on top of it. Nothing else
// opens a flap.
pub fn Course.pressed_by(self, water: Water) -> Course {
  claim result.ear == @ear and result.down == @down
  claim every cell: Cell { result.open_flaps.has(cell) == @gives_way(cell, water) }

  var open_flaps = List<Cell>()
  for cell in 0..cell_count {
    if @ear.side(cell, @down) is :flap(needs) and weight_at(water, self, cell) >= needs {
      open_flaps.push(cell)
    }
  }

  Course { ear: @ear, down: @down, open_flaps }
}

pub spec fn Course.gives_way(self, cell: Cell, water: Water) -> Bool {
  @ear.side(cell, @down) is :flap(needs) and weight_at(water, self, cell) >= needs
}

// The player's left and right, which are the two ways that water can run along a floor.
pub fn Course.left(self) -> Direction { clockwise(@down) }
pub fn Course.right(self) -> Direction { counterclockwise(@down) }

pub fn Course.is_way_out(self, cell: Cell) -> Bool { @ear.tile(cell) == :way_out }

// The cell that a drop reaches by one step in this direction, if nothing solid stops it.
pub fn Course.step(self, cell: Cell, direction: Direction) -> Cell? {
  claim if result is some(next) { @connects(cell, next) }

  if direction == @down and @open_flaps.has(cell) { return neighbor(cell, direction) }
  @ear.beyond(cell, direction)
}

// The path from this cell straight to the next thing that's solid.
pub fn Course.line(self, start: Cell, direction: Direction) -> Path {
  claim @allows(result) and result[0] == start

  var path: Path = [start]
  while @step(end(path), direction) is some(next) { path.push(next) }
  path
}

// The level stretch of canal that this cell is in, from left to right. Water lies along the whole
// of a trough, so it makes no difference to the player which of its cells hold the drops.
pub fn Course.trough(self, cell: Cell) -> Path { @line(end(@line(cell, @left())), @right()) }

// The path goes from neighbor to neighbor, and never through a wall or a shut flap.
pub spec fn Course.allows(self, path: [Cell]) -> Bool {
  every i in 1..path.size { @connects(path[i - 1], path[i]) }
}

pub spec fn Course.connects(self, from: Cell, to: Cell) -> Bool {
  any direction: Direction {
    neighbor(from, direction) == to
      and (@ear.side(from, direction) == :open or (direction == @down and @open_flaps.has(from)))
  }
}
