// What a mouse or a finger does on the board, between pressing and lifting. Places are in cells.
import /site/src/rules/grid { Direction }
import /site/src/shapes/bounds { Bounds }
import /site/src/shapes/point { Point, at, center_of, toward }
import ./drawing { Square, board_size, next_square, square_at }
import ./tools { Tool, Touch }

// The squares' middles are at 1 to 7.
const board = Bounds { middle: at(1.0, 1.0) * F64(board_size + 1) / 2.0, size: F64(board_size) }

// It began in `square`, and has reached `place`. It's a tap until it leaves that square, and from
// then on it's a drag, even if it comes back.
pub type Stroke { pub readonly square: Square, place: Point, left_by: Direction? = none }

pub fn Stroke.new(place: Point) -> Stroke { Stroke { square: nearest_square(place), place } }

// A tool that travels is dragged as the pointer moves, onward from the cursor.
pub fn Stroke.move_to(edit self, place: Point, tool: Tool, cursor: Square) -> List<Touch> {
  from = replace(edit @place, place)
  if @left_by is none {
    @left_by = Bounds { middle: center_of(@square), size: 1.0 }.exit(from, place)?.side
  }

  if @left_by is not none and tool.travels { drags_along(from, place, cursor) } else { [] }
}

// A tap waits for the pointer to lift, and so does a drag with a tool that doesn't travel.
pub fn Stroke.lift(self, place: Point, tool: Tool) -> Touch? {
  side = @left_by else return :tap(@square, side_toward(@square, place))
  if tool.travels { none } else { :drag(@square, side) }
}

// Only the piece of the line that's on the board counts. Crossing the board's edge, either way, is
// a drag of one cell outward.
fn drags_along(from: Point, to: Point, cursor: Square) -> List<Touch> {
  piece = board.clip(from, to) else return []
  var square = cursor, drags = List<Touch>()
  if piece.enters_by is some(edge) {
    square = nearest_square(piece.from)
    drags.push(:drag(square, edge))
  }

  // A quick drag skips some squares, so this goes through them one at a time.
  last = nearest_square(piece.to)
  while square != last {
    way = side_toward(square, center_of(last))
    drags.push(:drag(square, way))
    square = next_square(square, way) else panic("a step toward a square stays on the board")
  }

  if piece.leaves_by is some(edge) { drags.push(:drag(square, edge)) }
  drags
}

fn nearest_square(place: Point) -> Square {
  (x, y) =
    (place.x.round().to_int_clamped(1, board_size), place.y.round().to_int_clamped(1, board_size))
  square_at(x, y) else panic("those are on the board")
}

fn side_toward(square: Square, place: Point) -> Direction {
  offset = place - center_of(square)
  Direction.all.max_by(side => toward(side).dot(offset)) else panic("a square has sides")
}
