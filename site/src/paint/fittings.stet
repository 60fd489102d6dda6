// Paints the flaps, the ridges, the ticklish spots and the ways out. Everything is measured in
// cells.
import browser
import math
import /site/src/motion/frame { Frame }
import /site/src/rules/ear { Ear }
import /site/src/rules/grid { Cell, Direction, clockwise, counterclockwise }
import /site/src/shapes/canal { Canal, Spout }
import /site/src/shapes/point { Point, at, center_of, toward }
import ./brush { Pen, circle, fill, ink, inked, inked_line, line, placed, write }

pub const fold_color = "#fbbfa3"
const flap_color = "#ffc233"
const upright_flap_color = "#cfd6e4"
const arrow_color = "#a6f56b"
const spot_color = "#ff5fa2"

pub fn paint(pen: Pen, ear: Ear, frame: Frame, tilt: F64, seconds: F64) {
  for cell in ear.cells() {
    match ear.tile(cell) {
      :ridge(arrow) => paint_ridge(pen, ear, cell, arrow)
      :spot => placed(pen, center_of(cell), () => paint_spot(pen, seconds), angle: -tilt)
      else => {}
    }

    // Each flap is painted from one of its two cells, which is the upper one if it has an upper.
    for direction in [frame.down, clockwise(frame.down)] {
      :flap(needs) = ear.side(cell, direction) else continue
      swing = if direction == frame.down { frame.swings.get(cell) else 0.0 } else { 0.0 }
      paint_flap(pen, center_of(cell) + toward(direction) * 0.5, direction, needs, swing, tilt)
    }
  }
}

// A flap has two leaves, which swing toward `direction`. Its number moves aside as they open. It's
// gold and round while it's level, and gray and square while it's upright, when nothing can press
// it.
fn paint_flap(pen: Pen, middle: Point, direction: Direction, needs: Int, swing: F64, tilt: F64) {
  across = toward(direction).turned(tilt)
  is_level = across.y.abs() > across.x.abs()
  color = if is_level { flap_color } else { upright_flap_color }
  placed(pen, middle, angle: toward(direction).angle(), draw: () => {
    for side in [-1.0, 1.0] {
      hinge = at(0.0, 0.43 * side)
      tip = hinge + at(0.0, -0.4 * side).turned(swing * 1.4 * side)
      inked_line(pen, "M{hinge.x} {hinge.y}L{tip.x} {tip.y}", color, 0.15, 0.04)
      fill(pen, circle(hinge, 0.035), ink)
    }
  })

  aside = toward(clockwise(direction)) * (0.6 * (swing * 2.0 - 0.5).clamp(0.0, 1.0))
  place = middle + toward(direction) * (0.4 * min(swing, 0.25)) + aside
  placed(pen, place, angle: -tilt, draw: () => {
    plate = if is_level { circle(Point {}, 0.3) } else { "M-.24 -.29h.48v.58h-.48Z" }
    inked(pen, plate, color, width: 0.04)
    placed(pen, Point {}, () => write(pen, "{needs}", ink), scale: 0.0054)
  })
}

// The ridge stands on whichever walls run along its arrow, and the arrow floats clear of them.
fn paint_ridge(pen: Pen, ear: Ear, cell: Cell, arrow: Direction) {
  var place = center_of(cell)
  for floor in [clockwise(arrow), counterclockwise(arrow)] {
    if ear.side(cell, floor) != :wall { continue }
    place -= toward(floor) * 0.13
    placed(pen, center_of(cell), angle: toward(floor).angle(), draw: () => {
      slopes = "M.37 -.36Q.3 -.12 .06 0Q.3 .12 .37 .36"
      fill(pen, slopes + "L.45 .3V-.3Z", fold_color)
      line(pen, slopes, ink, 0.05)
    })
  }

  placed(pen, place, angle: toward(arrow).angle(), draw: () => {
    inked(pen, "M-.32 -.09H0V-.25L.37 0L0 .25V.09H-.32Z", arrow_color, width: 0.035)
  })
}

fn paint_spot(pen: Pen, seconds: F64) {
  pulse = (seconds * 4.0).sin()
  fill(pen, circle(Point {}, 0.35 + 0.02 * pulse), "#ff5fa255")
  fill(pen, circle(Point {}, 0.28), spot_color)
  placed(pen, at(-0.17, 0.22), angle: 0.62 + 0.16 * pulse, draw: () => {
    vane =
      "M0 -.1C-.2 -.2 -.16 -.48 .03 -.62C.12 -.52 .15 -.42 .14 -.34L.07 -.3L.13 -.26Q.1 -.15 0 -.1Z"
    inked(pen, vane, "white", width: 0.028)
    line(pen, "M0 .02Q-.02 -.25 .01 -.46", ink, 0.026)
  })
}

// Daylight comes in at the way out, and chevrons drift toward it.
pub fn paint_spout(pen: Pen, canal: Canal, spout: Spout, seconds: F64) {
  door = center_of(spout.cell) - toward(spout.direction) * 0.5
  length = (canal.mouth(spout) - door).length()
  placed(pen, door, angle: toward(spout.direction).angle(), draw: () => {
    daylight = pen.create_linear_gradient(0, 0, length, 0)
    daylight.add_color_stop(0, "#fff2c400")
    daylight.add_color_stop(1, "#fff2c4")
    pen.fill_style = daylight
    pen.fill_rect(0, -0.5, length + 3.0, 1)
    for i in 0..2 {
      part = (seconds * 0.6 + F64(i) / 2.0).floor_mod(1.0)
      pen.global_alpha = (part * math.pi).sin()
      line(pen, "M{0.1 + part * (length - 0.25)} -.16l.16 .16l-.16 .16", "white", 0.08)
    }
  })
}
