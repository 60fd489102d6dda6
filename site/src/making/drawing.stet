// An ear as its maker draws it, which may not be fit to play.
//
// The board is 7 by 7 squares of the rules' paper, one cell in from its corner, so that a way out
// has room on every side. An opening is a passage if it has canal on both sides, or else a way out.
import /site/src/rules/ear { Ear, Side }
import /site/src/rules/grid { Cell, Direction, cell_at, column, neighbor, opposite, row }

pub const board_size = 7
const square_count = board_size * board_size
const side_count = 2 * board_size * (board_size + 1)

pub const code_size = square_count + side_count

pub fn is_on_board(cell: Cell) -> Bool {
  1 <= column(cell) <= board_size and 1 <= row(cell) <= board_size
}

pub type Square = Cell where is_on_board(it)
pub type Fill = flesh | canal | drop | ridge(arrow: Direction) | spot
pub type Gate = Side where if it is :flap(needs) { 1 <= needs <= 9 } else { true }

pub const squares: List<Square> =
  List.filled_by(grid.cell_count, i => i).filter_map(i => Square.of(i))

pub fn square_at(x: Int, y: Int) -> Square? { Square.of(try cell_at(x, y)) }

pub fn next_square(square: Square, direction: Direction) -> Square? {
  Square.of(try neighbor(square, direction))
}

pub type Drawing {
  fills: [Fill; square_count] = [:flesh; square_count],
  sides: [Gate; side_count] = [:wall; side_count],
}
  // Nothing is hidden in the flesh, so two drawings that look the same are equal.
  claim is_tidy(@fills, @sides)

pub Drawing is StandIn {
  fn stand_in(self) -> Text { @code() }
  fn from_stand_in(take code: Text) -> Drawing? { Drawing.from_code(code) }
}

pub fn Drawing.new() -> Drawing { Drawing {} }

// A copy of this ear in the board's top left corner, or none if it doesn't fit.
pub fn Drawing.of(ear: Ear) -> Drawing? {
  cells = ear.cells().filter(cell => ear.tile(cell) != :way_out)
  (left, top) = (cells.map(column).min() else 0, cells.map(row).min() else 0)
  var drawing = Drawing()
  for cell in cells {
    square = try square_at(column(cell) - left + 1, row(cell) - top + 1)
    drawing.set_fill(square, match ear.tile(cell) {
      :ridge(arrow) => :ridge(arrow)
      :spot => :spot
      else => if ear.starts_wet[cell] { :drop } else { :canal }
    })

    for direction in Direction.all {
      drawing.set_side(square, direction, try Gate.of(ear.side(cell, direction)))
    }
  }

  drawing
}

// All the paper round the board is flesh.
pub fn Drawing.fill(self, cell: Cell) -> Fill {
  if Square.of(cell) is some(square) { @fills[fill_index(square)] } else { :flesh }
}

pub fn Drawing.side(self, square: Square, direction: Direction) -> Gate {
  @sides[side_index(square, direction)]
}

// How many of the two cells that share this side are canal.
pub fn Drawing.canals_at(self, square: Square, direction: Direction) -> Int {
  beyond = neighbor(square, direction) else panic("the board has paper all round it")
  Int(@fill(square) != :flesh) + Int(@fill(beyond) != :flesh)
}

pub fn Drawing.ways_out(self) -> List<(Square, Direction)> {
  squares.filter(square => @fill(square) != :flesh).flat_map(square => {
    Direction.all
      .filter(way => @side(square, way) != :wall and @canals_at(square, way) == 1)
      .map(way => (square, way))
  })
}

// Filling a square with flesh walls it in, so that its passages don't turn into ways out.
pub fn Drawing.set_fill(edit self, square: Square, fill: Fill) {
  if fill == :flesh and @fill(square) != :flesh {
    for direction in Direction.all { @sides[side_index(square, direction)] = :wall }
  }

  @fills[fill_index(square)] = fill
}

// A side that has flesh on both hands stays a wall.
pub fn Drawing.set_side(edit self, square: Square, direction: Direction, gate: Gate) {
  if @canals_at(square, direction) > 0 { @sides[side_index(square, direction)] = gate }
}

// Each square is the same cell in the ear. This writes a sketch because reading one is the only way
// to make an Ear, so a made ear is built and checked by the very code that builds the 18.
pub fn Drawing.ear(self) -> Ear {
  var lines = List.filled(2 * grid.width - 1, List.filled(2 * grid.width - 1, u8(' ')))
  for square in squares.filter(square => @fill(square) != :flesh) {
    (x, y) = (2 * column(square), 2 * row(square))
    lines[y][x] = fill_mark(@fill(square))
    for way in Direction.all {
      lines[y + way.dy][x + way.dx] = side_mark(@side(square, way), way)
    }
  }

  for (square, way) in @ways_out() {
    lines[2 * (row(square) + way.dy)][2 * (column(square) + way.dx)] = 'E'
  }

  sketch = lines.map(line => line.utf8_lossy()).join("\n")
  Ear.from_sketch(sketch) catch _ { panic("a drawing's sketch has a mistake") }
}

// A letter or a digit for each square, and then for each side. It's saved, and sent in links.
pub fn Drawing.code(self) -> Text {
  claim @has_code(result)

  letters = @fills.map(fill_letter) + @sides.map(gate_letter)
  letters.utf8() else panic("the letters are ASCII")
}

pub fn Drawing.from_code(code: [u8]) -> Drawing? {
  claim if result is not none { code.size == code_size }
  claim every drawing: Drawing {
    if drawing.has_code(code) { result == drawing }
  }

  if code.size != code_size { return none }
  var fills = [Fill.flesh; square_count], sides: [Gate; side_count] = [:wall; side_count]
  for i in 0..square_count { fills[i] = try fill_for(code[i]) }
  for i in 0..side_count { sides[i] = try gate_for(code[square_count + i]) }
  if is_tidy(fills, sides) { Drawing { fills, sides } } else { none }
}

pub spec fn Drawing.has_code(self, code: [u8]) -> Bool {
  code.size == code_size
    and (every i in 0..square_count { code[i] == fill_letter(@fills[i]) })
    and every i in 0..side_count { code[square_count + i] == gate_letter(@sides[i]) }
}

fn is_tidy(fills: [Fill; square_count], sides: [Gate; side_count]) -> Bool {
  squares.all(square => {
    Direction.all.all(way => {
      fills[fill_index(square)] != :flesh
        or sides[side_index(square, way)] == :wall
        or (next_square(square, way) is some(next) and fills[fill_index(next)] != :flesh)
    })
  })
}

fn fill_index(square: Square) -> Int { (row(square) - 1) * board_size + column(square) - 1 }

// The upright sides come first, row by row, and then the level ones, column by column.
fn side_index(square: Square, direction: Direction) -> Int {
  (x, y) = (column(square) - 1, row(square) - 1)
  match direction {
    :left => y * (board_size + 1) + x
    :right => y * (board_size + 1) + x + 1
    :up => (board_size + x) * (board_size + 1) + y
    :down => (board_size + x) * (board_size + 1) + y + 1
  }
}

table fill_mark(fill: Fill) -> u8 {
  :flesh         => ' '
  :canal         => '.'
  :drop          => 'o'
  :ridge(:up)    => '^'
  :ridge(:right) => '>'
  :ridge(:down)  => 'v'
  :ridge(:left)  => '<'
  :spot          => '*'
}

fn side_mark(gate: Gate, direction: Direction) -> u8 {
  match gate {
    :wall => ' '
    :open => if direction.dx == 0 { '|' } else { '-' }
    :flap(needs) => '0' + u8(needs)
  }
}

table fill_letter(fill: Fill) -> u8 {
  :flesh         => 'x'
  :canal         => 'c'
  :drop          => 'o'
  :ridge(:up)    => 'u'
  :ridge(:right) => 'r'
  :ridge(:down)  => 'd'
  :ridge(:left)  => 'l'
  :spot          => 't'
}

table fill_for(letter: u8) -> Fill? {
  'x'  => :flesh
  'c'  => :canal
  'o'  => :drop
  'u'  => :ridge(:up)
  'r'  => :ridge(:right)
  'd'  => :ridge(:down)
  'l'  => :ridge(:left)
  't'  => :spot
  else => none
}

fn gate_letter(gate: Gate) -> u8 {
  match gate {
    :wall => 'w'
    :open => '0'
    :flap(needs) => '0' + u8(needs)
  }
}

fn gate_for(letter: u8) -> Gate? {
  match letter {
    'w' => :wall
    '0' => :open
    '1'..='9' => :flap(Int(letter - '0'))
    else => none
  }
}
