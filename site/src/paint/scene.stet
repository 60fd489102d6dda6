// Paints the whole picture.
import browser
import /site/src/motion/show { Show }
import /site/src/shapes/camera { Camera, ear_offset }
import /site/src/shapes/point { Point, at }
import ./brush { Pen, placed }
import ./giant { Mood }
import ./outer_ear
import ./seaside { Bounds, Hour }

// What the picture needs that isn't in the show. `seconds` drives the clouds, the waves and so on.
pub data Scene { mood: Mood, hour: Hour, seconds: F64 }

pub fn paint(canvas: HTMLCanvasElement, camera: Camera, show: Show, scene: Scene) {
  pen = prepare(canvas) else return
  bounds = Bounds {
    left: -camera.head.x / camera.zoom,
    top: -camera.head.y / camera.zoom,
    right: (F64(canvas.client_width) - camera.head.x) / camera.zoom,
    bottom: (F64(canvas.client_height) - camera.head.y) / camera.zoom,
  }

  placed(pen, camera.head, scale: camera.zoom, draw: () => {
    seaside.paint_distance(pen, bounds, scene.hour, scene.seconds)
    placed(pen, shudder(scene), () => giant.paint_body(pen))
    seaside.paint_surf(pen, bounds, scene.hour, scene.seconds)
    placed(pen, shudder(scene) * 1.6, () => paint_head(pen, show, scene), angle: show.tilt())
    if show.relief() > 0.0 { outer_ear.paint_music(pen, show.relief(), scene.seconds) }
    for drip in show.drips { seaside.paint_drip(pen, drip) }
  })
}

fn paint_head(pen: Pen, show: Show, scene: Scene) {
  giant.paint_head(pen, scene.mood, show.tilt(), scene.seconds)
  placed(pen, ear_offset, () => {
    outer_ear.paint(
      pen,
      show.game.course.ear.value,
      show.canal,
      show.frame(),
      show.tilt(),
      scene.seconds,
    )
  })
}

// He shakes in fits when he laughs, and bobs when he's happy.
fn shudder(scene: Scene) -> Point {
  match scene.mood {
    :giggling => at(0.0, 7.0 * (scene.seconds * 24.0).sin() * max((scene.seconds * 2.5).sin(), 0.2))
    :relieved => at(0.0, 6.0 * (scene.seconds * 4.0).sin())
    else => Point {}
  }
}

// Gives the canvas as many pixels as the screen has there, up to two each way, and returns a pen
// that measures in the page's pixels.
fn prepare(canvas: HTMLCanvasElement) -> Pen? {
  ratio = min(window.device_pixel_ratio, 2.0)
  width = (F64(canvas.client_width) * ratio).to_int_clamped(1, 8192)
  height = (F64(canvas.client_height) * ratio).to_int_clamped(1, 8192)
  if canvas.width != width { canvas.width = width }
  if canvas.height != height { canvas.height = height }

  pen = try canvas.get_context("2d")
  pen.set_transform(ratio, 0, 0, ratio, 0, 0)
  pen.line_cap = :round
  pen.line_join = :round
  pen
}
