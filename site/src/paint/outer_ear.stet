// Paints the ear that holds the canal. Its middle is at the origin, and the face is to the right.
import browser
import math { pi }
import /site/src/motion/frame { Frame }
import /site/src/rules/ear { Ear }
import /site/src/shapes/camera { ear_offset }
import /site/src/shapes/canal { Canal }
import /site/src/shapes/point { Point, at, polar }
import ./brush { Pen, circle, clipped, fill, ink, inked, inked_line, line, placed }
import ./inner_ear

const rim = "M-10 -348C190 -348 330 -215 330 -20C330 90 322 150 262 225C225 270 232 300 215 345"
  + "C190 415 85 432 25 385C-10 358 -40 340 -100 318C-245 265 -345 150 -345 -20"
  + "C-345 -210 -200 -348 -10 -348Z"

// The fold that runs round inside the rim.
const helix =
  "M292 -95C258 -230 140 -312 -10 -312C-180 -312 -310 -190 -310 -20C-310 120 -232 225 -110 280"

const piercing = at(125.0, 362.0)

pub fn paint(pen: Pen, ear: Ear, canal: Canal, frame: Frame, tilt: F64, seconds: F64) {
  placed(pen, at(0.0, 16.0).turned(-tilt), () => fill(pen, rim, "#8a3a2a38"), scale: 1.02)
  fill(pen, rim, "#f7b195")
  clipped(pen, rim, () => {
    line(pen, rim, "#ffc9ab", 62.0)
    line(pen, helix, "#d9836f", 9.0)
    fill(pen, brush.oval(at(125.0, 350.0), 62.0, 42.0), "#f79c8888")
  })

  line(pen, rim, ink, 7.0)

  // The spouts cut through the rim, and so through the ink line round it.
  clipped(pen, rim, () => {
    placed(pen, canal.middle * -canal.cell_size, scale: canal.cell_size, draw: () => {
      inner_ear.paint(pen, ear, canal, frame, tilt, seconds)
    })
  })

  placed(pen, piercing, () => paint_earring(pen), angle: 0.1 * (seconds * 2.0).sin() - tilt)
}

// Notes drift in from all round, now that he can hear them.
pub fn paint_music(pen: Pen, strength: F64, seconds: F64) {
  for i, color in ["#ffc233", "#a6f56b", "#ff8fc0", "#6fd3ff", "#ffc233", "#a6f56b", "#ff8fc0"] {
    part = (seconds * 0.28 + F64(i) * 0.43).floor_mod(1.0)
    place = ear_offset + polar(F64(i) * 0.9 + part * 0.7, 620.0 * (1.0 - part) + 60.0)
    size = strength * 1.3 * (part * pi).sin()
    placed(pen, place, angle: 0.25 * (seconds * 3.0 + F64(i)).sin(), scale: size, draw: () => {
      inked(
        pen,
        "M4 -52Q14 -34 36 -28Q40 -14 32 -4Q28 -18 16 -22V26A21 17 0 1 1 4 11Z",
        color,
        width: 5.0,
      )
    })
  }
}

// It hangs straight down, whichever way up he is.
fn paint_earring(pen: Pen) {
  fill(pen, circle(Point {}, 9.0), ink)
  inked_line(pen, "M0 0C32 6 34 62 0 62C-28 62 -32 26 -16 10", "#ffd24d", 9.0, 4.0)
}
