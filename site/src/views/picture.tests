import random
import test_tabs { BrowserTab, TestColor, css, wait }
import /site/src/helpers { open_ear, open_game, tip }
import ./sight { glance, is_gray, is_green, is_pink }

with test_tabs

fn is_blue(color: TestColor) -> Bool { color.b > 200 and color.r < 100 }

// The rows of the first ear, with an `o` for each cell that has water on its floor. A puddle's
// number may be in the middle of a cell, so this looks on both sides of that.
fn painted_water(tab: BrowserTab, down: Direction) -> Text {
  sight = glance(tab, levels[0].ear(), down)
  shifts = [at(-0.2, 0.25), at(0.2, 0.25), at(0.27, 0.0)]
  rows = List.filled_by(4, y => {
    marks = List.filled_by(4, x => {
      is_wet = shifts.any(shift => is_blue(sight.color(at(F64(x), F64(y)), shift)))
      if is_wet { "o" } else { "." }
    })

    marks.join("")
  })

  rows.join("/")
}

test "the water is painted where it is, before a tip, after it, and after an Undo" {
  tab = open_game()
  wait(500ms)
  expect painted_water(tab, :down) == "..../..../o.../oooo"
  expect tab.name_of(css("canvas")) == "A giant, upright. The puddles in his ear: 1 drop, 2 drops"

  tip(tab, "R")
  expect painted_water(tab, :right) == "..../..o./..../...o"
  expect tab.name_of(css("canvas")) == "A giant, face down. The puddles in his ear: 1 drop, 1 drop"

  tab.click("Undo")
  wait(1s)
  expect painted_water(tab, :down) == "..../..../o.../oooo"
}

test "a ridge's arrow is painted pointing the way that its odd drop goes, and a flap where it is" {
  tab = open_ear("Odd One Out")
  tab.resize(1280, 800)
  wait(500ms)
  sight = glance(tab, levels[4].ear(), :down)

  // This arrow points down, so its wide head is below the middle of its cell.
  expect is_green(sight.color(at(1.01, 1.07)))
  expect not is_green(sight.color(at(1.01, 0.86)))
  expect is_gray(sight.color(at(3.5, 0.64))) and not is_gray(sight.color(at(3.5, 1.64)))
}

test "the ticklish spot is painted in its own cell" {
  tab = open_ear("Don't Laugh")
  tab.resize(1280, 800)
  wait(500ms)
  sight = glance(tab, levels[5].ear(), :down)
  expect is_pink(sight.color(at(2.17, 3.15))) and not is_pink(sight.color(at(2.17, 2.15)))
}

test "with less motion, the head goes straight to its new angle" {
  tab = open_game()
  tab.set_reduced_motion(true)
  tab.set_frame_rate(30)
  wait(500ms)
  tab.click("Tip right")
  wait(100ms)
  expect is_blue(glance(tab, levels[0].ear(), :right).color(at(3.0, 3.0)))
}

test "the giant stays in his place when a short window is scrolled down to the buttons" {
  tab = open_game()
  tab.resize(568, 320)
  tab.scroll_by(css(".stage"), 0.0, 400.0)
  wait(500ms)
  expect tab.bounding_box(css("main")).y < -100.0
  expect painted_water(tab, :down) == "..../..../o.../oooo"
}

test "in any window, however it's scrolled, the water is painted where the layout has the head" {
  set_time_limit(120s)
  var rng = random.new(1), scrolled = 0
  tab = open_game()
  for _ in 0..12 {
    tab.resize(280 + rng.below(500), 240 + rng.below(360), pixel_ratio: F64(1 + rng.below(3)))
    tab.scroll_by(css(".stage"), 0.0, F64(rng.below(300)))
    wait(500ms)
    if tab.bounding_box(css("main")).y < -20.0 { scrolled += 1 }
    expect painted_water(tab, :down) == "..../..../o.../oooo"
  }

  expect 3 <= scrolled <= 9
}
