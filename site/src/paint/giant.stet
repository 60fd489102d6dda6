// Paints the giant, who faces right. The origin is the middle of his head.
import browser
import /site/src/shapes/point { Point, at, polar }
import ./brush { Pen, circle, clipped, fill, ink, inked, inked_line, line, oval, placed }

pub type Mood = bothered | worried | giggling | relieved

const skin = "#fbc4a4"
const shade = "#e89d84"
const ginger = "#e2702c"
const dark_ginger = "#b04a1c"
const red = "#e8423f"
const cream = "#fff6e6"

const head_radius = 440.0

pub fn paint_body(pen: Pen) {
  shoulders = "M-660 900C-680 560 -560 440 -300 405Q-230 395 -200 330H200Q230 395 300 405C560 440 680 560 660 900Z"
  inked(pen, shoulders, skin)
  vest = "M-440 900C-400 640 -420 520 -440 436L-300 405C-220 600 220 600 300 405L440 436"
    + "C420 520 400 640 440 900Z"
  fill(pen, vest, cream)
  clipped(pen, vest, () => {
    for y in 430..900 by 96 { line(pen, "M-460 {y}Q0 {y + 70} 460 {y}", red, 48.0) }
  })

  line(pen, vest, ink, 7.0)
  clipped(pen, shoulders, () => fill(pen, circle(at(0.0, 50.0), head_radius + 10.0), "#47202b26"))
}

// `tilt` is how far the head has turned, which his eye makes up for.
pub fn paint_head(pen: Pen, mood: Mood, tilt: F64, seconds: F64) {
  inked(pen, circle(Point {}, head_radius), skin)
  inked(pen, tufts(2.25, 3.2, 5, 436.0), ginger)
  fill(pen, oval(at(325.0, 45.0), 62.0, 48.0), "#f58b8077")
  paint_cap(pen)
  paint_beard(pen)
  placed(pen, at(372.0, 168.0), () => paint_mouth(pen, mood, seconds))
  inked(
    pen,
    "M455 70C480 120 440 160 395 138C365 160 310 160 292 112C335 125 350 62 410 62Z",
    ginger,
  )
  paint_nose(pen)
  placed(pen, at(348.0, -112.0), () => paint_eye(pen, mood, tilt, seconds))
}

// A scalloped edge of hair between two angles, which is closed through the middle of the head.
fn tufts(from: F64, to: F64, count: Int, radius: F64) -> Text {
  start = polar(from, radius)
  var path = "M0 0L{start.x} {start.y}"
  for i in 1..=count {
    next = polar(from + (to - from) * F64(i) / F64(count), radius)
    bulge = (to - from) * radius / F64(count) * 0.6
    path.add("A{bulge} {bulge} 0 0 1 {next.x} {next.y}")
  }

  path + "Z"
}

fn paint_cap(pen: Pen) {
  cap = "M-452 20A452 452 0 0 1 362 -271Q60 -250 -452 20Z"
  fill(pen, cap, red)
  clipped(pen, cap, () => {
    for i in 0..9 {
      fill(
        pen,
        circle(polar(3.5 + F64(i) * 0.25, if i % 2 == 0 { 425.0 } else { 385.0 }), 19.0),
        cream,
      )
    }
  })

  line(pen, cap, ink, 7.0)
  inked_line(pen, "M352 -272Q60 -250 -446 18", cream, 20.0, 6.0)
  placed(pen, at(292.0, -345.0), angle: -0.86, draw: () => {
    inked_line(pen, "M-20 0L-150 -50", "#2b6f9e", 24.0, 6.0)
    inked(pen, oval(Point {}, 42.0, 62.0), "#ffd24d")
    inked(pen, oval(at(10.0, 0.0), 26.0, 44.0), "#a9e8ff", width: 5.0)
    line(pen, "M12 -26Q22 -14 22 0", "white", 7.0)
  })
}

fn paint_beard(pen: Pen) {
  placed(pen, at(20.0, 24.0), () => inked(pen, tufts(0.2, 1.75, 7, 440.0), ginger))
  for i in 0..7 {
    placed(pen, polar(0.62 + F64(i) * 0.165, 440.0), angle: 0.6 + F64(i) * 0.16, draw: () => {
      line(pen, "M-22 -8Q4 -14 16 10", dark_ginger, 7.0)
    })
  }
}

fn paint_mouth(pen: Pen, mood: Mood, seconds: F64) {
  match mood {
    :bothered => inked(pen, oval(at(8.0, 10.0), 26.0, 17.0), "#7a1f35", width: 6.0)
    :worried => inked(pen, "M-42 44Q-20 -14 52 0Q58 24 44 36Q0 18 -42 44Z", "white", width: 6.0)
    :giggling | :relieved => {
      gape = if mood == :giggling { 100.0 + 18.0 * (seconds * 16.0).sin() } else { 84.0 }
      grin = "M-62 -14Q0 -24 62 -22Q60 {gape} -4 {gape * 0.8}Q-56 {gape * 0.6} -62 -14Z"
      fill(pen, grin, "#7a1f35")
      clipped(pen, grin, () => {
        fill(pen, circle(at(0.0, gape * 0.9), 40.0), "#ff7d8f")
        fill(pen, "M-70 -30H70V10H-70Z", "white")
      })

      line(pen, grin, ink, 6.0)
    }
  }
}

fn paint_nose(pen: Pen) {
  nose = "M428 -92C450 -60 535 -50 535 22C535 85 470 102 425 84C385 88 368 50 392 26"
  fill(pen, nose + "L405 -70Z", skin)
  clipped(pen, nose + "Z", () => fill(pen, circle(at(505.0, 30.0), 62.0), "#f58b80aa"))
  line(pen, nose, ink, 7.0)
  line(pen, "M428 58Q445 48 460 62", ink, 7.0)
  line(pen, "M482 -16Q502 -6 506 12", "#ffffffbb", 10.0)
}

fn paint_eye(pen: Pen, mood: Mood, tilt: F64, seconds: F64) {
  match mood {
    :giggling => line(pen, "M-34 -26L34 2L-34 26", ink, 11.0)
    :relieved => line(pen, "M-40 12Q0 -44 42 12", ink, 11.0)
    _ if seconds.floor_mod(4.3) > 4.15 => line(pen, "M-44 4Q0 32 44 4", ink, 9.0)
    else => {
      // He keeps trying to see into his own ear.
      gaze = at(-15.0, 4.0) + at(0.0, 8.0).turned(-tilt)
      inked(pen, oval(Point {}, 47.0, 55.0), "white")
      fill(pen, circle(gaze, if mood == :worried { 13.0 } else { 22.0 }), ink)
      fill(pen, circle(gaze + at(5.0, -7.0), if mood == :worried { 4.0 } else { 7.0 }), "white")
    }
  }

  line(pen, "M-30 68Q0 80 28 68", shade, 6.0)
  inked_line(pen, eyebrow(mood), ginger, 22.0, 6.0)
}

table eyebrow(mood: Mood) -> Str {
  :bothered => "M-58 -74Q-10 -72 34 -90"
  :worried  => "M-62 -56Q-4 -66 24 -108"
  else      => "M-56 -66Q-14 -108 34 -78"
}
