import test_tabs { BrowserTab, css, wait }
import /site/src/helpers {
  choose_ear, choose_mine, delete_mine, edit_mine, make_an_ear, my_cards, open_ear, open_game,
  open_with, open_workshop, records, saved_designs, score, tip, title, use_tool, verdict,
}
import /site/src/making/examples {
  cups, dead_end, drawn, midway, pit, square, too_knotty, two_cups,
}
import ./sight { is_green, look }

with test_tabs

// The marked place, in cells from the top left one.
fn marked(tab: BrowserTab) -> List<F64> {
  ["cx", "cy"].filter_map(name => tab.attribute(css(".flaw"), name)?.to_float()).map(n => n - 1.0)
}

test "each slip is named and marked, stops play, and can be undone" {
  set_time_limit(120s)
  tab = open_workshop(cups)
  use_tool(tab, "Canal", 0.0, 1.0)
  use_tool(tab, "Drop", 0.0, 0.0)
  expect verdict(tab).starts_with("The water isn't at rest.") and marked(tab) == [0.0, 0.0]
  tab.click("Undo")

  tab.click("Ridge")
  tab.type("Arrow", "up")
  slips = [
    ("Spot", 2.0, 1.0, "Water lies on a ticklish spot."),
    ("Ridge", 1.0, 0.0, "A ridge has no wall along its arrow to stand on."),
    ("Canal", 4.0, 0.0, "A way out's straight line to the rim meets canal."),
  ]
  for (tool, x, y, words) in slips {
    tab.click("Undo")
    expect verdict(tab) == "Par 3" and tab.count(css(".flaw")) == 0
    use_tool(tab, tool, x, y)
    expect verdict(tab).starts_with(words) and marked(tab) == [x, y] and tab.is_disabled("Play")
  }
}

const nowhere_to_fall = "A ridge needs somewhere for water to fall on both sides."

test "a ridge that points along a dead end is refused, and works once a pit is dug there" {
  set_time_limit(120s)
  tab = open_with([Design { name: "Dead End", drawing: drawn(dead_end) }])
  expect my_cards(tab) == ["Dead End Unfinished"]
  choose_mine(tab, "Dead End")
  expect verdict(tab) == nowhere_to_fall and marked(tab) == [1.0, 2.0]
  expect tab.is_disabled("Play") and tab.is_disabled("Copy link")
  expect saved_designs(tab)[0].drawing == drawn(dead_end)

  use_tool(tab, "Passage", 1.4, 0.0)
  expect verdict(tab) == "Par 2" and saved_designs(tab)[0].drawing == drawn(pit)
  tab.click("Play")
  tip(tab, "R")
  expect score(tab) == "Tips 1, Par 2, Inside 1, Drained 0"
  tip(tab, "L")
  expect score(tab) == "Tips 2, Par 2, Inside 0, Drained 1"
}

test "a ridge is refused if a flap or a wall keeps water from falling on one side" {
  set_time_limit(120s)
  var drawing = drawn(pit)
  match each(0..3) {
    0 => drawing.set_side(square(1, 0), :right, :flap(1))
    1 => drawing.set_side(square(1, 3), :right, :flap(1))
    else => for (x, y) in [(1, 0), (2, 0), (1, 1)] { drawing.set_fill(square(x, y), :flesh) }
  }

  tab = open_workshop(Design { name: "Pit", drawing })
  expect verdict(tab) == nowhere_to_fall and marked(tab) == [1.0, 2.0] and tab.is_disabled("Play")
}

test "a flap that would pour is marked" {
  tab = open_workshop(cups)
  use_tool(tab, "Flap", 2.0, 1.4)
  expect verdict(tab).starts_with("The water would pour") and marked(tab) == [2.0, 1.5]
}

test "the last drawing's par isn't shown, or played, while the next is checked" {
  tab = open_workshop(cups)
  expect verdict(tab) == "Par 3" and tab.is_enabled("Play")
  use_tool(tab, "Flap", 2.4, 0.0)
  expect tab.texts(css(".verdict")) == ["Checking…"] and tab.is_disabled("Play")
}

test "an ear that's too tangled is refused" {
  set_time_limit(120s)
  tab = open_workshop(Design { name: "Knot", drawing: drawn(too_knotty) })
  expect verdict(tab) == "This ear is too tangled, with over 10,000 positions."
  expect tab.is_disabled("Play")
}

test "a copy of An Earful, with its arrow turned, is painted so and has its own par" {
  set_time_limit(120s)
  tab = open_ear("An Earful")
  tab.click("Ears")
  tab.click("Copy this ear")
  expect verdict(tab) == "Par 10"
  tab.click("Ridge")
  tab.type("Arrow", "left")
  use_tool(tab, "Ridge", 3.0, 1.0)
  expect verdict(tab) == "Par 12"

  // The arrow hangs from its roof. Its wide head is to the left, on the board and in his ear.
  (head, tail) = (at(3.93, 2.27), at(4.14, 2.27))
  cell = tab.bounding_box(css("#drawing")).width / 8.0
  expect [head, tail].map(
    place => is_green(tab.color_at(css("#drawing"), place.x * cell, place.y * cell))
  ) == [true, false]
  ear = saved_designs(tab)[0].drawing.ear()
  for is_in_play in [false, true] {
    if is_in_play { tab.click("Play") }
    expect look(tab, ear, :down, sight => [head, tail].map(place => is_green(sight.color(place))))
      == [true, false]
  }

  tip(tab, "RLLLLLRRLRLR")
  expect score(tab) == "Tips 12, Par 12, Inside 0, Drained 7"
  choose_ear(tab, "An Earful")
  expect title(tab) == "12. An Earful" and score(tab) == "Tips 0, Par 10, Inside 7, Drained 0"
}

test "a made ear that's named Brimful has its own best, which only its drawing keeps" {
  set_time_limit(120s)
  tab = open_workshop(cups)
  choose_ear(tab, "Brimful")
  tip(tab, "RLRR")
  edit_mine(tab, "Cups")
  tab.type("Name", "Brimful")
  expect verdict(tab) == "Par 3"
  tab.click("Play")
  tip(tab, "RRL")
  theirs: List<Text> = ["Par 3", "Best 4, par 4", "3 of 54 stars"]
  expect records(tab) == theirs + ["Brimful Best 3, par 3"]

  tab.click("Back to drawing")
  tab.type("Name", "Mugs")
  expect records(tab) == theirs + ["Mugs Best 3, par 3"]

  for (x, y) in [(0.0, 0.0), (2.0, 0.0), (2.0, 1.0)] { use_tool(tab, "Flesh", x, y) }
  for (x, y) in [(1.4, 0.0), (0.4, 1.0), (0.0, 1.4), (1.0, 1.4)] { use_tool(tab, "Passage", x, y) }
  strokes = [
    ("Canal", 0.0, 1.0), ("Canal", 1.0, 1.0), ("Drop", 0.0, 2.0), ("Spot", 2.0, 0.0),
    ("Way out", 1.4, 2.0),
  ]
  for (tool, x, y) in strokes { use_tool(tab, tool, x, y) }
  expect saved_designs(tab)[0].drawing == drawn(midway)
  expect records(tab) == theirs + ["Mugs Par 1"]

  delete_mine(tab, "Mugs")
  expect records(tab) == theirs and title(tab) == "1. A Little Slosh"
}

test "a name needs 1 to 30 characters, and a burst of typing is one change" {
  tab = open_workshop(cups)
  tab.type("Name", "é".repeat(30))
  expect saved_designs(tab)[0].name == "é".repeat(30)
  for wrong in ["", "é".repeat(31), "  "] {
    tab.type(css(".naming input"), wrong)
    expect tab.is_visible("Use 1 to 30 characters") and tab.value(css(".naming input")) == wrong
    expect saved_designs(tab)[0].name == "é".repeat(30)
  }

  tab.click("Undo")
  expect tab.value("Name") == "Cups" and tab.is_disabled("Undo")
}

test "two tabs that draw at once keep each other's work, and Undo doesn't erase it" {
  set_time_limit(120s)
  first = open_workshop(cups)
  second = open_game()
  use_tool(first, "Canal", 6.0, 6.0)
  make_an_ear(second)
  use_tool(second, "Drop", 0.0, 0.0)
  first.click("Undo")
  expect saved_designs(first).map(design => design.drawing) == [two_cups(1), drawn("o")]

  use_tool(first, "Canal", 6.0, 6.0)
  edit_mine(second, "Cups")
  second.type("Name", "Mugs")
  expect first.value("Name") == "Mugs" and first.is_disabled("Undo")
}

test "the workshop and the list fit any width from 320 pixels, with the longest name" {
  set_time_limit(120s)
  tab = open_with([Design { ..cups, name: Name.of("W".repeat(30)) else panic("too long") }])
  fits = css("html, button, dialog, .verdict, .message, main > header:not(.workshop > *)")
  for step in ["Ears", "Edit {"W".repeat(30)}", "Play"] {
    tab.click(step)
    wait(100ms)
    for width in 320..=900 by 58 {
      for height in [360, 640] {
        tab.resize(width, height)
        expect not tab.overflows_horizontally(fits)
      }
    }
  }
}

test "on a phone either way up, every control is on the screen, and the board stays put" {
  set_time_limit(120s)
  (width, height) = each((320, 568), (360, 640), (740, 360))
  tab = open_workshop(cups)
  tab.resize(width, height)
  place = tab.bounding_box(css(".board"))
  for tool in ["Ridge", "Flap", "Way out"] {
    tab.click(tool)
    expect tab.bounding_box(css(".board")) == place
    for box in tab.bounding_boxes(css("button, input, select, .board, .verdict")) {
      expect box.y >= 0.0 and box.y + box.height <= F64(height)
    }
  }
}

test "clicking and pressing at random never breaks the workshop, or touches the records" {
  set_time_limit(120s)
  tab = open_workshop(cups)
  tab.run_random_steps(40)
  expect tab.stored(:local, "progress") is none
}
