// An ear as the water finds it, with gravity pulling one way. This says where a drop is able to go.
import ./ear { Ear }
import ./grid { Cell, Direction, cell_count, clockwise, counterclockwise, depth, neighbor }
import ./puddle { puddle_at, weight_at }
import ./water { Water }

// The cells that a drop passes through, starting with the one that it's in.
pub type Path = List<Cell> where it.size > 0

pub fn end(path: Path) -> Cell { path[path.size - 1] }

pub type Course {
  pub readonly ear: Frozen<Ear>,
  pub readonly down: Direction,
  pub readonly open_flaps: List<Cell> = [],  // Each is named by the cell whose floor it is.
}
  claim every cell in @open_flaps { @ear.side(cell, @down) is :flap(_) }

// Every flap starts shut.
pub fn Course.new(ear: Frozen<Ear>, down: Direction) -> Course {
  claim result.open_flaps.is_empty()

  Course { ear, down }
}

// The same course, with each flap open that has a large enough puddle on top of it. Nothing else
// opens a flap.
pub fn Course.pressed_by(self, water: Water) -> Course {
  claim result.ear == @ear and result.down == @down
  claim every cell: Cell { result.open_flaps.has(cell) == @gives_way(cell, water) }

  var open_flaps = List<Cell>()
  for cell in 0..cell_count {
    if @ear.side(cell, @down) is :flap(needs) and weight_at(water, self, cell) >= needs {
      open_flaps.push(cell)
    }
  }

  Course { ear: @ear, down: @down, open_flaps }
}

// This counts the drops for itself, so that a slip in `weight_at` can't hide behind it.
pub spec fn Course.gives_way(self, cell: Cell, water: Water) -> Bool {
  :flap(needs) = @ear.side(cell, @down) else return false
  puddle_at(water, self, cell).count(other => water.has(other)) >= needs
}

// The player's left and right, which are the two ways that water can run along a floor.
pub fn Course.left(self) -> Direction { clockwise(@down) }
pub fn Course.right(self) -> Direction { counterclockwise(@down) }

pub spec fn Course.is_level(self, direction: Direction) -> Bool {
  direction == @left() or direction == @right()
}

pub fn Course.is_way_out(self, cell: Cell) -> Bool { @ear.tile(cell) == :way_out }

// The cell that a drop reaches by one step in this direction, if nothing solid stops it.
pub fn Course.step(self, cell: Cell, direction: Direction) -> Cell? {
  claim if result is some(next) { @connects(cell, next) and neighbor(cell, direction) == next }

  // A level step stays in the stretch, and there's none only at the stretch's end.
  claim if @is_level(direction) {
    if result is some(next) {
      @share_a_stretch(cell, next) and depth(next, direction) == depth(cell, direction) + 1
    } else {
      every other: Cell { not @lies_ahead(cell, other, direction) or other == cell }
    }
  }

  if direction == @down and @open_flaps.has(cell) { return neighbor(cell, direction) }
  @ear.beyond(cell, direction)
}

// The path from this cell straight to the next thing that's solid.
pub fn Course.line(self, start: Cell, direction: Direction) -> Path {
  claim @allows(result) and result[0] == start
  claim @step(end(result), direction) is none and is_straight(result, direction)
  claim if @is_level(direction) {
    every cell: Cell { result.has(cell) == @lies_ahead(start, cell, direction) }
  }

  var path: Path = [start]
  while @step(end(path), direction) is some(next) {
    decreases grid.way_to_go(end(path), direction)
    invariant if @is_level(direction) {
      @lies_ahead(start, end(path), direction) and every cell: Cell {
        path.has(cell)
          == (@lies_ahead(start, cell, direction)
            and depth(cell, direction) <= depth(end(path), direction))
      }
    }

    path.push(next)
  }

  path
}

// The level stretch of canal that this cell is in, from left to right. Water lies along the whole
// of a stretch, so it makes no difference to the player which of its cells hold the drops.
pub fn Course.stretch(self, cell: Cell) -> Path {
  claim every other: Cell { result.has(other) == @share_a_stretch(cell, other) }

  @line(end(@line(cell, @left())), @right())
}

// The two cells are level, with no wall or flap between them.
pub spec fn Course.share_a_stretch(self, a: Cell, b: Cell) -> Bool {
  opaque
  (from, to) = (depth(a, @right()), depth(b, @right()))
  depth(a, @down) == depth(b, @down) and every cell: Cell {
    if depth(cell, @down) == depth(a, @down)
        and min(from, to) <= depth(cell, @right()) < max(from, to) {
      @ear.side(cell, @right()) == :open
    }
  }
}

// The cell is `start`, or is further along its stretch in this direction.
pub spec fn Course.lies_ahead(self, start: Cell, cell: Cell, direction: Direction) -> Bool {
  @share_a_stretch(start, cell) and depth(cell, direction) >= depth(start, direction)
}

proof fn stretches_are_level(course: Course, a: Cell, b: Cell) {
  about course.share_a_stretch(a, b)
  claim course.share_a_stretch(a, b) == course.share_a_stretch(b, a)
  claim if a == b { course.share_a_stretch(a, b) }
  claim if course.share_a_stretch(a, b) {
    depth(a, course.down) == depth(b, course.down)
      and (a == b or depth(a, course.right()) != depth(b, course.right()))
  }
}

proof fn stretches_join_up(course: Course, a: Cell, b: Cell, c: Cell) {
  about course.share_a_stretch(a, b), course.share_a_stretch(b, c)
  claim if course.share_a_stretch(a, b) and course.share_a_stretch(b, c) {
    course.share_a_stretch(a, c)
  }
}

pub proof fn flaps_leave_stretches_alone(course: Course, other: Course) {
  require course.ear == other.ear and course.down == other.down
  claim every a: Cell {
    every b: Cell { course.share_a_stretch(a, b) == other.share_a_stretch(a, b) }
  }
}

pub spec fn is_straight(path: [Cell], direction: Direction) -> Bool {
  every i in 1..path.size { neighbor(path[i - 1], direction) == path[i] }
}

// The path goes from neighbor to neighbor, and never through a wall or a shut flap.
pub spec fn Course.allows(self, path: [Cell]) -> Bool {
  every i in 1..path.size { @connects(path[i - 1], path[i]) }
}

pub spec fn Course.connects(self, from: Cell, to: Cell) -> Bool {
  any direction: Direction {
    neighbor(from, direction) == to
      and (@ear.side(from, direction) == :open or (direction == @down and @open_flaps.has(from)))
  }
}
