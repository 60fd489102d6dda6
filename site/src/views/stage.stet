// The gap in the layout where the head is. Dragging there turns the head like a wheel.
import extra/gestures
import /site/src/grip
import /site/src/play
import /site/src/shapes/camera
import /site/src/shapes/point { Point, at }

// Close to the middle, the smallest move would spin the head, so it's treated as this far out.
const least_leverage = 150.0

pub view Stage() {
  var pointers = gestures.Pointers.new()

  <div
    class="stage"
    on.pointerdown={
      if event.button != 0 { return }
      @pointers.press(event)
      if @pointers.count() != 1 { return grip.lose_hold() }
      if play.can_tip { grip.take_hold() }
    }
    on.pointermove={
      if @pointers.move(event) is some(motion) { grip.pull(angle_swept(motion, event)) }
    }
    on.pointerup={
      @pointers.lift(event)
      if grip.let_go() is some(way) { play.tip(way) }
    }
    on.pointercancel={
      @pointers.cancel(event)
      grip.lose_hold()
    }
  ></div>
}

// How far a motion goes clockwise round the middle of the head.
fn angle_swept(motion: gestures.Motion, event: PointerEvent) -> F64 {
  lens = camera.fitting(Point {}, event.width, event.height, play.show.canal.cell_size)
  step = at(motion.dx, motion.dy) / lens.zoom
  arm = (at(motion.x, motion.y) - lens.head) / lens.zoom - step / 2.0
  (arm.x * step.y - arm.y * step.x) / max(arm.length(), least_leverage).powi(2)
}
