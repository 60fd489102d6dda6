// The squares that an ear is drawn on. The canvas has the ear, and the marks are laid over it.
import browser
import extra/gestures
import /site/src/keys
import /site/src/making/drawing { Drawing, Fill, Square, squares }
import /site/src/making/stroke { Stroke }
import /site/src/paint/board as painting { span }
import /site/src/rules/grid { Direction, column, row }
import /site/src/shapes/point { Point, at, center_of }
import /site/src/workshop

// `flaw` is the place that's wrong, in cells.
pub view Board(drawing: Drawing, flaw: Point?) {
  var pointers = gestures.Pointers.new()

  // The stroke that's under way, with the id of the one pointer that's making it.
  var held: (Int, Stroke)? = none

  task repaint {
    restart on drawing

    await next_draw()
    painting.paint(document.element("canvas#drawing"), drawing)
  }

  fn press(event: PointerEvent) {
    if event.button != 0 or @held is not none { return }
    @pointers.press(event)
    stroke = Stroke(place_of(event))
    @held = (event.id, stroke)
    workshop.end_gesture()
    workshop.point_at(stroke.square)
  }

  fn move(event: PointerEvent) {
    var stroke = stroke_of(event) else return
    if @pointers.move(event) is none { return }
    touches = stroke.move_to(place_of(event), workshop.brush.tool, workshop.cursor)
    @held = (event.id, stroke)
    for touch in touches { workshop.touch(touch) }
  }

  fn lift(event: PointerEvent, is_canceled: Bool) {
    stroke = stroke_of(event) else return
    @pointers.cancel(event)
    @held = none
    workshop.end_gesture()
    if is_canceled { return }
    if stroke.lift(place_of(event), workshop.brush.tool) is some(touch) { workshop.touch(touch) }
  }

  fn stroke_of(event: PointerEvent) -> Stroke? {
    (pointer, stroke) = try @held
    if pointer == event.id { stroke } else { none }
  }

  <div
    id="board"
    class="board"
    role="application"
    aria-label="The drawing"
    aria-describedby="board-keys"
    tabindex="0"
    autofocus
    on.keydown={keys.press_on_board(event)}
  >
    <canvas id="drawing" width="1024" height="1024" aria-hidden="true"></canvas>
    <svg
      viewBox="0 0 {span} {span}"
      aria-hidden="true"
      on.pointerdown={press(event)}
      on.pointermove={move(event)}
      on.pointerup={lift(event, false)}
      on.pointercancel={lift(event, true)}
    >
      <Drops drawing={drawing}/>
      corner = center_of(workshop.cursor) - at(0.5, 0.5)
      <rect class="cursor" x={corner.x} y={corner.y} width="1" height="1" rx="0.15"/>
      if flaw is some(place) {
        <circle class="flaw" cx={place.x} cy={place.y} r="0.68"/>
      }
    </svg>
    <span class="sr-only" aria-live="polite">{described(drawing, workshop.cursor)}</span>
  </div>
}

// Water is painted along the whole of a floor, so this says which squares hold the drops.
view Drops(drawing: Drawing) {
  for square in squares if drawing.fill(square) == :drop {
    tip = center_of(square) - at(0.27, 0.48)
    <path class="drop" d="M{tip.x} {tip.y}l.08 .13a.092 .092 0 1 1 -.16 0Z"/>
  }
}

fn described(drawing: Drawing, square: Square) -> Text {
  var words = "Row {row(square)}, column {column(square)}: {words_for(drawing.fill(square))}"
  for way in Direction.all {
    opening = if drawing.canals_at(square, way) == 2 { "passage" } else { "way out" }
    match drawing.side(square, way) {
      :wall => {}
      :open => words.add(", {opening} {way.name}")
      :flap(needs) => words.add(", {opening} {way.name} with a flap of {needs}")
    }
  }

  words
}

fn words_for(fill: Fill) -> Text {
  match fill {
    :flesh => "flesh"
    :canal => "canal"
    :drop => "a drop"
    :ridge(arrow) => "a ridge pointing {arrow.name}"
    :spot => "a ticklish spot"
  }
}

fn place_of(event: PointerEvent) -> Point {
  at(event.x / event.width, event.y / event.height) * span
}
