// The squares that an ear is drawn on. The canvas has the ear, and the marks are laid over it.
import browser
import extra/gestures
import /site/src/keys
import /site/src/making/drawing { Drawing, Fill, Square, board_size, square_at, squares }
import /site/src/paint/board as painting { span }
import /site/src/rules/grid { Direction, column, row }
import /site/src/shapes/point { Point, at, center_of, toward }
import /site/src/workshop

// `flaw` is the place that's wrong, in cells.
pub view Board(drawing: Drawing, flaw: Point?) {
  var pointers = gestures.Pointers.new()
  var stroke: Stroke? = none

  task repaint {
    restart on drawing

    await next_draw()
    painting.paint(document.element("canvas#drawing"), drawing)
  }

  fn press(event: PointerEvent) {
    if event.button != 0 or @stroke is not none { return }
    @pointers.press(event)
    place = place_of(event)
    square = nearest_square(place)
    @stroke = Stroke { pointer: event.id, square, place }
    workshop.end_gesture()
    workshop.point_at(square)
  }

  fn move(event: PointerEvent) {
    held = @stroke else return
    if held.pointer != event.id or @pointers.move(event) is none { return }
    place = place_of(event)
    left_by = held.left_by else exit(held.place, place, center_of(held.square), 1.0)?.side
    @stroke = Stroke { ..held, place, left_by }
    if left_by is not none and workshop.brush.travels() { travel(held.place, place) }
  }

  fn lift(event: PointerEvent, is_canceled: Bool) {
    held = @stroke else return
    if held.pointer != event.id { return }
    @pointers.cancel(event)
    @stroke = none
    workshop.end_gesture()
    if is_canceled or (held.left_by is not none and workshop.brush.travels()) { return }
    workshop.point_at(held.square)
    workshop.touch(held.left_by else side_toward(held.square, place_of(event)))
  }

  <div
    id="board"
    class="board"
    role="application"
    aria-label="The drawing"
    aria-describedby="board-keys"
    tabindex="0"
    autofocus
    on.keydown={keys.press_on_board(event)}
  >
    <canvas id="drawing" width="1024" height="1024" aria-hidden="true"></canvas>
    <svg
      viewBox="0 0 {span} {span}"
      aria-hidden="true"
      on.pointerdown={press(event)}
      on.pointermove={move(event)}
      on.pointerup={lift(event, false)}
      on.pointercancel={lift(event, true)}
    >
      <Drops drawing={drawing}/>
      corner = center_of(workshop.cursor) - at(0.5, 0.5)
      <rect class="cursor" x={corner.x} y={corner.y} width="1" height="1" rx="0.15"/>
      if flaw is some(place) {
        <circle class="flaw" cx={place.x} cy={place.y} r="0.68"/>
      }
    </svg>
    <span class="sr-only" aria-live="polite">{described(drawing, workshop.cursor)}</span>
  </div>
}

// It began in `square`, and has reached `place`. It's a tap until it leaves that square.
data Stroke { pointer: Int, square: Square, place: Point, left_by: Direction? = none }

// Drags through the squares between two places, since a quick drag skips some. Only the part that's
// on the board counts, and crossing its edge is a drag of one cell outward.
fn travel(from: Point, to: Point) {
  (middle, size) = (at(span, span) / 2.0, F64(board_size))
  (way_in, way_out) = (exit(to, from, middle, size), exit(from, to, middle, size))
  (first, last) = (1.0 - (way_in?.part else 1.0), way_out?.part else 1.0)
  if first > last { return }
  if way_in is some(edge) {
    workshop.point_at(nearest_square(from.part_way_to(to, first)))
    workshop.drag(edge.side)
  }

  target = nearest_square(from.part_way_to(to, last))
  while workshop.cursor != target {
    workshop.drag(side_toward(workshop.cursor, center_of(target)))
  }

  if way_out is some(edge) { workshop.drag(edge.side) }
}

// `part` is how much of the line comes before the side. It's negative if the line began beyond it.
data Exit { side: Direction, part: F64 }

// The side by which a line leaves a square box. One that's on its way back in doesn't count.
fn exit(from: Point, to: Point, middle: Point, size: F64) -> Exit? {
  exits = Direction.all.filter_map(side => {
    (start, end) = (toward(side).dot(from - middle), toward(side).dot(to - middle))
    if end <= size / 2.0 or end < start { return none }
    some(Exit { side, part: (size / 2.0 - start) / (end - start) })
  })

  exits.min_by(found => found.part)
}

// Water is painted along the whole of a floor, so this says which squares hold the drops.
view Drops(drawing: Drawing) {
  for square in squares if drawing.fill(square) == :drop {
    tip = center_of(square) - at(0.27, 0.48)
    <path class="drop" d="M{tip.x} {tip.y}l.08 .13a.092 .092 0 1 1 -.16 0Z"/>
  }
}

fn described(drawing: Drawing, square: Square) -> Text {
  var words = "Row {row(square)}, column {column(square)}: {words_for(drawing.fill(square))}"
  for way in Direction.all {
    opening = if drawing.canals_at(square, way) == 2 { "passage" } else { "way out" }
    match drawing.side(square, way) {
      :wall => {}
      :open => words.add(", {opening} {way.name}")
      :flap(needs) => words.add(", {opening} {way.name} with a flap of {needs}")
    }
  }

  words
}

fn words_for(fill: Fill) -> Text {
  match fill {
    :flesh => "flesh"
    :canal => "canal"
    :drop => "a drop"
    :ridge(arrow) => "a ridge pointing {arrow.name}"
    :spot => "a ticklish spot"
  }
}

fn place_of(event: PointerEvent) -> Point {
  at(event.x / event.width, event.y / event.height) * span
}

fn nearest_square(place: Point) -> Square {
  (x, y) =
    (place.x.round().to_int_clamped(1, board_size), place.y.round().to_int_clamped(1, board_size))
  square_at(x, y) else panic("those are on the board")
}

fn side_toward(square: Square, place: Point) -> Direction {
  offset = place - center_of(square)
  Direction.all.max_by(side => toward(side).dot(offset)) else panic("a square has sides")
}
