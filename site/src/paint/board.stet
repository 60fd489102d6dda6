// Paints a drawing on the workshop's board, with the same strokes as in play.
import browser
import /site/src/making/drawing { Drawing, board_size }
import /site/src/motion/frame
import /site/src/rules/game { Game }
import /site/src/shapes/canal { Canal }
import /site/src/shapes/point { at }
import ./brush { circle, fill, line }
import ./inner_ear

// In cells. The squares' middles are at 1 to 7, which leaves half a cell all round.
pub const span = F64(board_size + 1)

// The board is fitted as a whole, so that what's painted doesn't shift as the drawing grows. This
// reaches just past the corner squares' middles, which are 4.24 cells from the board's. All that it
// decides here is where the rim would be, and so how far a way out's spout runs.
const reach = 4.3

pub fn paint(canvas: HTMLCanvasElement, drawing: Drawing) {
  pen = canvas.get_context("2d") else return
  scale = F64(canvas.width) / span
  pen.set_transform(scale, 0, 0, scale, 0, 0)
  pen.line_cap = :round
  pen.line_join = :round
  pen.clear_rect(0, 0, span, span)
  borders = List.filled_by(board_size + 1, i => F64(i) + 0.5)
  for border in borders {
    line(pen, "M{border} .5v{board_size}M.5 {border}h{board_size}", "#d9836f", 0.025)
  }

  ear = drawing.ear()
  start = Game(ear)
  canal = Canal.fitted(ear, at(span, span) / 2.0, reach)
  inner_ear.paint(pen, ear, canal, frame.leaning(start.water, start.course, 0.0), 0.0, 0.0)

  // Lines would cross the numbers, so only the squares' corners show over the canal.
  for x in borders {
    for y in borders { fill(pen, circle(at(x, y), 0.04), "#d9836f") }
  }
}
