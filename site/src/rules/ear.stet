// The shape of an ear, which never changes during a game, and the sketch that it's read from.
//
// A sketch has a cell at every second character of every second line, with the passages between.
//
//     o-o-.      o  a drop            - |   an open passage
//         |      .  an empty cell     1-9   a flap, and the drops that it takes to open it
//     *-.-.2E    *  a ticklish spot   <>^v  a ridge, and its arrow
//                E  the way out
import ./grid { Cell, Direction, cell_at, cell_count, neighbor, opposite }

pub type Tile = flesh | canal | ridge(arrow: Direction) | spot | way_out
pub type Side = wall | open | flap(needs: Int)

pub type Ear {
  tiles: [Tile; cell_count] = [:flesh; cell_count],
  sides: [[Side; 4]; cell_count] = [[:wall; 4]; cell_count],
  pub readonly starts_wet: [Bool; cell_count] = [false; cell_count],
}
  // A passage or a flap is the same from both of its sides, and none leads off the paper.
  claim every cell: Cell {
    every direction: Direction {
      side = @sides[cell][Int(direction)]
      if neighbor(cell, direction) is some(other) {
        side == @sides[other][Int(opposite(direction))]
      } else {
        side == :wall
      }
    }
  }

// The line and the character are counted from 0.
pub data BadSketch { line: Int, character: Int }

pub fn Ear.from_sketch(sketch: Str) -> Ear {
  var ear = Ear {}
  for y, line in sketch.lines() {
    for x, mark in line.bytes {
      if mark != ' ' and not ear.add_mark(x, y, mark) { fail BadSketch { line: y, character: x } }
    }
  }

  for cell in 0..cell_count {
    if ear.has_loose_passage(cell) {
      fail BadSketch { line: 2 * grid.row(cell), character: 2 * grid.column(cell) }
    }
  }

  ear
}

pub fn Ear.drop_count(self) -> Int { @starts_wet.count(is_wet => is_wet) }
pub fn Ear.tile(self, cell: Cell) -> Tile { @tiles[cell] }
pub fn Ear.side(self, cell: Cell, direction: Direction) -> Side { @sides[cell][Int(direction)] }

// Every cell that isn't flesh, including the ways out.
pub fn Ear.cells(self) -> List<Cell> {
  claim every cell: Cell { result.has(cell) == (@tile(cell) != :flesh) }

  var cells = List<Cell>()
  for cell in 0..cell_count {
    if @tile(cell) != :flesh { cells.push(cell) }
  }

  cells
}

// The next cell in this direction, unless a wall or a flap is in the way.
pub fn Ear.beyond(self, cell: Cell, direction: Direction) -> Cell? {
  if @side(cell, direction) == :open { neighbor(cell, direction) } else { none }
}

// These return false for a mark that makes no sense where it is.
fn Ear.add_mark(edit self, x: Size, y: Size, mark: u8) -> Bool {
  cell = cell_at(x / 2, y / 2) else return false
  match (x % 2, y % 2) {
    (0, 0) => @add_tile(cell, mark)
    (1, 0) => mark != '|' and @add_passage(cell, :right, mark)
    (0, 1) => mark != '-' and @add_passage(cell, :down, mark)
    else => false
  }
}

fn Ear.add_tile(edit self, cell: Cell, mark: u8) -> Bool {
  @tiles[cell] = tile_for(mark) else return false
  @starts_wet[cell] = mark == 'o'
  true
}

fn Ear.add_passage(edit self, cell: Cell, direction: Direction, mark: u8) -> Bool {
  other = neighbor(cell, direction) else return false
  side: Side = match mark {
    '-' | '|' => :open
    '1'..='9' => :flap(Int(mark - '0'))
    else => return false
  }

  @sides[cell][Int(direction)] = side
  @sides[other][Int(opposite(direction))] = side
  true
}

fn Ear.has_loose_passage(self, cell: Cell) -> Bool {
  @tile(cell) == :flesh and @sides[cell].any(side => side != :wall)
}

table tile_for(mark: u8) -> Tile? {
  '.' or 'o' => :canal
  '^'        => :ridge(:up)
  '>'        => :ridge(:right)
  'v'        => :ridge(:down)
  '<'        => :ridge(:left)
  '*'        => :spot
  'E'        => :way_out
  else       => none
}
