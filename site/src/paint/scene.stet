// Paints the whole picture.
import browser
import /site/src/motion/frame { Frame }
import /site/src/rules/ear { Ear }
import /site/src/shapes/canal { Canal }
import /site/src/shapes/point { Point, at }
import ./brush { Pen, placed }
import ./outer_ear

pub fn paint(canvas: HTMLCanvasElement, ear: Ear, canal: Canal, frame: Frame, tilt: F64) {
  pen = canvas.get_context("2d") else return
  pen.clear_rect(0, 0, 900, 900)
  pen.line_cap = :round
  pen.line_join = :round
  placed(pen, at(450.0, 450.0), angle: tilt, draw: () => {
    outer_ear.paint(pen, ear, canal, frame, tilt, 0.0)
  })
}
