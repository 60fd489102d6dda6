// Paints the canal and its water. Everything here is measured in cells.
import browser
import /site/src/motion/frame { Frame }
import /site/src/rules/ear { Ear }
import /site/src/shapes/canal { Canal }
import /site/src/shapes/point { Point, at }
import ./brush { Pen, add_circle, clipped, fill, ink, line, placed, write }
import ./fittings

const canal_color = "#6d2440"
const water_color = "#2bb3f0"
const foam_color = "#c9f3ff"
const deep_color = "#0b5a96"

// `tilt` is how far the head has turned. Numbers are turned back by it, to stay upright.
pub fn paint(pen: Pen, ear: Ear, canal: Canal, frame: Frame, tilt: F64, seconds: F64) {
  gravity = at(0.0, 1.0).turned(-tilt)
  line(pen, canal.outline, "#ee9c84", 0.6)
  line(pen, canal.outline, fittings.fold_color, 0.5)
  placed(pen, gravity * 0.045, () => line(pen, canal.outline, "#ffd9c2", 0.09))
  fill(pen, canal.outline, "#4c1530")
  clipped(pen, canal.outline, () => {
    placed(pen, gravity * 0.11, () => fill(pen, canal.outline, canal_color))
    for spout in canal.spouts { fittings.paint_spout(pen, canal, spout, seconds) }
    paint_water(pen, frame, gravity)
  })

  line(pen, canal.outline, ink, 0.05)
  fittings.paint(pen, ear, frame, tilt, seconds)
  for label in frame.labels {
    placed(pen, label.place, angle: -tilt, scale: label.size / 100.0, draw: () => {
      write(pen, "{label.drops}", "white", edge: deep_color)
    })
  }
}

// All of the water is one shape. Painting it again, a little lower, leaves a bright line along
// every surface.
fn paint_water(pen: Pen, frame: Frame, gravity: Point) {
  fill_water(pen, frame, foam_color)
  placed(pen, gravity * 0.055, () => fill_water(pen, frame, water_color))
}

fn fill_water(pen: Pen, frame: Frame, color: Str) {
  pen.begin_path()
  for polygon in frame.pools {
    for i, corner in polygon {
      if i == 0 { pen.move_to(corner.x, corner.y) } else { pen.line_to(corner.x, corner.y) }
    }

    pen.close_path()
  }

  for bead in frame.beads { add_circle(pen, bead.place, bead.radius) }
  pen.fill_style = color
  pen.fill()
}
