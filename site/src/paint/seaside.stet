// Paints the bay that the giant is standing in. The origin is the middle of his head.
import browser
import /site/src/motion/drip { Drip }
import /site/src/shapes/camera { waterline }
import /site/src/shapes/point { Point, at }
import ./brush { Pen, circle, fill, inked, line, oval, placed }

pub table Hour | high: Str | low: Str  | sun: Str  | sun_y: F64 | sea: Str  | surf: Str {
  morning      | "#7fcdf5" | "#e9f9ff" | "#fff3b0" | 60.0       | "#49b4dc" | "#1f8fc9"
  afternoon    | "#55b8f7" | "#c4fbf0" | "#fffbe0" | -120.0     | "#2fb5c4" | "#128aa8"
  sunset       | "#a99bea" | "#ffb37a" | "#fff0a8" | 215.0      | "#8a6fc4" | "#4d4fa8"
}

// The part of the bay that's in view.
pub data Bounds { left: F64, top: F64, right: F64, bottom: F64 }

const horizon = 270.0

pub fn paint_distance(pen: Pen, bounds: Bounds, hour: Hour, seconds: F64) {
  sky = pen.create_linear_gradient(0, -620, 0, horizon)
  sky.add_color_stop(0, hour.high)
  sky.add_color_stop(1, hour.low)
  pen.fill_style = sky
  pen.fill_rect(bounds.left, bounds.top, bounds.right - bounds.left, horizon - bounds.top)
  fill(pen, circle(at(700.0, hour.sun_y), 110.0), "#ffffff30")
  fill(pen, circle(at(700.0, hour.sun_y), 70.0), hour.sun)
  for i in 0..7 {
    x = (F64(i) * 1130.0 + seconds * F64(6 + i % 3 * 3)).floor_mod(3000.0) - 1500.0
    place = at(x, -520.0 + F64(i * 263 % 640))
    placed(pen, place, () => paint_cloud(pen), scale: 0.7 + F64(i % 3) * 0.3)
  }

  placed(pen, at(-700.0, horizon), () => paint_lighthouse(pen))
  fill(pen, "M{bounds.left} {horizon}H{bounds.right}V{bounds.bottom}H{bounds.left}Z", hour.sea)
  for i in 0..26 {
    x = F64(i * 617 % 2600 - 1300) + 14.0 * (seconds * 0.7 + F64(i)).sin()
    line(pen, "M{x} {horizon + F64(20 + i * 11)}h{24 + i * 2}", "#ffffff55", 5.0)
  }

  placed(pen, at(640.0, horizon + 50.0), () => paint_boat(pen), angle: 0.06 * (seconds * 1.4).sin())
}

// The waves that are in front of him.
pub fn paint_surf(pen: Pen, bounds: Bounds, hour: Hour, seconds: F64) {
  for row in 0..2 {
    drift = (seconds * (if row == 0 { 14.0 } else { -20.0 })).floor_mod(180.0)
    y = waterline + F64(row) * 62.0 + 6.0 * (seconds * 1.2 + F64(row) * 2.0).sin()
    first = (bounds.left / 180.0).floor() * 180.0 - 180.0 + drift
    count = ((bounds.right - first) / 180.0).ceil().to_int_clamped(1, 200)
    crests = "M{first} {y}" + "q90 46 180 0".repeat(count)
    fill(
      pen,
      crests + "V{max(bounds.bottom, y)}H{first}Z",
      if row == 0 { hour.sea } else { hour.surf },
    )
    line(pen, crests, "#ffffffcc", 8.0)
  }
}

pub fn paint_drip(pen: Pen, drip: Drip) {
  if drip.splash == 0.0 {
    placed(pen, drip.place, angle: drip.velocity.angle(), draw: () => {
      inked(pen, "M-38 0Q-14 -18 2 -18A18 18 0 0 1 2 18Q-14 18 -38 0Z", "#6fd3ff", width: 4.0)
      fill(pen, circle(at(6.0, 6.0), 5.0), "white")
    })

    return
  }

  for i in -2..=2 {
    rise = (150.0 - 35.0 * F64(i.abs())) * drip.splash * (2.0 - 2.0 * drip.splash)
    spray = drip.place + at(F64(i) * 42.0 * drip.splash, 14.0 - rise)
    fill(pen, circle(spray, 3.0 + 9.0 * (1.0 - drip.splash)), "#e4f9ff")
  }
}

fn paint_cloud(pen: Pen) {
  fill(
    pen,
    "M-110 30a36 36 0 0 1 10 -70a58 58 0 0 1 110 -22a46 46 0 0 1 76 30a32 32 0 0 1 14 62Z",
    "#ffffffb8",
  )
}

fn paint_lighthouse(pen: Pen) {
  fill(pen, oval(Point {}, 170.0, 42.0), "#6fae7d")
  fill(pen, "M-16 -36L-10 -124H10L16 -36Z", "white")
  fill(
    pen,
    "M-15 -54L-13 -74H13L15 -54ZM-12 -92L-11 -110H11L12 -92ZM-15 -138L0 -154L15 -138Z",
    "#e8625f",
  )
  fill(pen, "M-9 -124V-138H9V-124Z", "#ffe27a")
}

fn paint_boat(pen: Pen) {
  inked(pen, "M2 -14V-96L52 -14ZM-6 -14V-76L-40 -14Z", "white", width: 4.0)
  inked(pen, "M-48 -6H56L38 16H-34Z", "#e8423f", width: 4.0)
}
