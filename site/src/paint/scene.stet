// Paints the whole picture.
import browser
import /site/src/motion/frame { Frame }
import /site/src/rules/ear { Ear }
import /site/src/shapes/camera { Camera, ear_offset }
import /site/src/shapes/canal { Canal }
import /site/src/shapes/point { Point }
import ./brush { Pen, placed }
import ./giant { Mood }
import ./outer_ear
import ./seaside { Bounds, Hour }

// All that changes from one frame to the next. `tilt` is how far the head has turned, clockwise.
pub data Scene { inside: Frame, tilt: F64, mood: Mood, hour: Hour, seconds: F64 }

pub fn paint(canvas: HTMLCanvasElement, camera: Camera, ear: Ear, canal: Canal, scene: Scene) {
  pen = prepare(canvas) else return
  bounds = Bounds {
    left: -camera.head.x / camera.zoom,
    top: -camera.head.y / camera.zoom,
    right: (F64(canvas.client_width) - camera.head.x) / camera.zoom,
    bottom: (F64(canvas.client_height) - camera.head.y) / camera.zoom,
  }

  placed(pen, camera.head, scale: camera.zoom, draw: () => {
    seaside.paint_distance(pen, bounds, scene.hour, scene.seconds)
    giant.paint_body(pen)
    seaside.paint_surf(pen, bounds, scene.hour, scene.seconds)
    placed(pen, Point {}, () => paint_head(pen, ear, canal, scene), angle: scene.tilt)
  })
}

fn paint_head(pen: Pen, ear: Ear, canal: Canal, scene: Scene) {
  giant.paint_head(pen, scene.mood, scene.tilt, scene.seconds)
  placed(pen, ear_offset, () => outer_ear.paint(pen, ear, canal, scene.inside, scene.tilt, scene.seconds))
}

// Gives the canvas as many pixels as the screen has there, up to two each way, and returns a pen
// that measures in the page's pixels.
fn prepare(canvas: HTMLCanvasElement) -> Pen? {
  ratio = min(window.device_pixel_ratio, 2.0)
  width = (F64(canvas.client_width) * ratio).to_int_clamped(1, 8192)
  height = (F64(canvas.client_height) * ratio).to_int_clamped(1, 8192)
  if canvas.width != width { canvas.width = width }
  if canvas.height != height { canvas.height = height }

  pen = try canvas.get_context("2d")
  pen.set_transform(ratio, 0, 0, ratio, 0, 0)
  pen.line_cap = :round
  pen.line_join = :round
  pen
}
