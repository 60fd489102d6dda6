// Reads the ear back from the canvas's pixels, as a player would.
import math { pi }
import test_tabs { BrowserTab, TestColor, becomes_true, css, wait }
import /site/src/rules/course { Course, end }
import /site/src/rules/ear { Ear }
import /site/src/rules/grid { Cell, Direction }
import /site/src/shapes/camera
import /site/src/shapes/canal { Canal }
import /site/src/shapes/point { Point, at, center_of }
import /site/src/shapes/pool { stretches }
import ./digits { read_digit }

// `origin` is the middle of the top left cell, and `cell_size` is in pixels too.
pub data Sight { tab: BrowserTab, ear: Ear, down: Direction, origin: Point, cell_size: F64 }

// Calls `inspect` with the picture large and held still. That's slow to paint, so it shrinks again.
pub fn look<T: Owned>(tab: BrowserTab, ear: Ear, down: Direction, inspect: fn(Sight) -> T) -> T {
  tab.set_reduced_motion(true)
  tab.resize(1500, 1100)
  wait(300ms)
  found = inspect(glance(tab, ear, down))
  tab.resize(700, 450)
  tab.set_reduced_motion(false)
  found
}

// The picture at whatever size the window has, however far that's scrolled.
pub fn glance(tab: BrowserTab, ear: Ear, down: Direction) -> Sight {
  (box, canvas) = (tab.bounding_box(css(".stage")), tab.bounding_box(css("main > canvas")))
  canal = Canal(ear)
  corner = at(box.x - canvas.x, box.y - canvas.y)
  lens = camera.fitting(corner, box.width, box.height, canal.cell_size)
  in_head = camera.ear_offset - canal.middle * canal.cell_size
  origin = lens.head + in_head.turned(tilt(down)) * lens.zoom
  Sight { tab, ear, down, origin, cell_size: canal.cell_size * lens.zoom }
}

// Which way up he is once the water's still, going by the picture's description. It's none when
// dry.
pub fn described_down(tab: BrowserTab) -> Direction? {
  postures = [
    (Direction.down, "upright"),
    (:right, "face down"),
    (:up, "upside down"),
    (:left, "face up"),
  ]
  description = tab.name_of(css("main > canvas"))
  postures.first_where(((_, words)) => description.contains(words))?.0
}

pub fn wait_until_facing(tab: BrowserTab, down: Direction) {
  expect becomes_true(10s, () => described_down(tab) == down)
}

fn tilt(down: Direction) -> F64 {
  match down {
    :down => 0.0
    :right => pi / 2.0
    :up => pi
    :left => -pi / 2.0
  }
}

// Both are in cells. `place` turns with the head, and `shift` is across and down the screen.
pub fn Sight.color(self, place: Point, shift: Point = Point {}) -> TestColor {
  pixel = @origin + (place.turned(tilt(@down)) + shift) * @cell_size
  @tab.color_at(css("main > canvas"), pixel.x, pixel.y)
}

// These read upright digits, in the flaps' dark ink and in the puddles' white.
pub fn Sight.flap_number(self, place: Point) -> Int? {
  read_digit(spot => @color(place, spot * 0.54).r < 165)
}

pub fn Sight.puddle_number(self, place: Point) -> Int? {
  read_digit(spot => is_white(@color(place, spot * 0.5)))
}

// The drops that are painted in each stretch, going by how high its water stands.
pub fn Sight.drops(self) -> List<Int> {
  stretches(Course(Frozen.of(@ear), @down)).map(stretch => {
    var drops = 0
    while drops < stretch.size and @holds_over(stretch, drops) { drops += 1 }
    drops
  })
}

// Whether there's water above where this many drops would come to. A number or the feather may be
// in front of it, so this looks all along, and at two heights.
fn Sight.holds_over(self, stretch: [Cell], drops: Int) -> Bool {
  [0.6, 0.9].any(part => {
    below_middle = 0.36 - 0.72 * (F64(drops) + part) / F64(stretch.size)
    stretch.any(cell => {
      [-0.27, 0.0, 0.27].any(across => is_water(@color(center_of(cell), at(across, below_middle))))
    })
  })
}

// All the puddles' numbers, added up. One may be in the middle of any stretch that has water in it.
pub fn Sight.numbered_drops(self) -> Int {
  var total = 0
  for stretch in stretches(Course(Frozen.of(@ear), @down)) {
    if not @holds_over(stretch, 0) { continue }
    total += @puddle_number(center_of(stretch[0]).part_way_to(center_of(end(stretch)), 0.5)) else 0
  }

  total
}

// Blue, or the foam on top of it, or in between.
fn is_water(color: TestColor) -> Bool { color.b > 235 and color.g > 170 and color.r < 205 }
fn is_white(color: TestColor) -> Bool { color.r > 205 and color.g > 205 and color.b > 205 }
pub fn is_green(color: TestColor) -> Bool { color.g > 200 and color.r < 200 and color.b < 150 }
pub fn is_pink(color: TestColor) -> Bool { color.r > 240 and color.g < 120 and color.b > 140 }
pub fn is_gold(color: TestColor) -> Bool { color.r > 240 and 170 < color.g < 210 and color.b < 100 }

pub fn is_gray(color: TestColor) -> Bool {
  195 < color.r < 220 and 200 < color.g < 225 and 215 < color.b < 240
}
