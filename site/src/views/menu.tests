import test_tabs { css, role, wait }
import /site/src/helpers { make_an_ear, open_game, tip }

with test_tabs

test "the keyboard can find out what the Sound button is" {
  tab = open_game()
  tab.press("tab")
  tab.press("tab")
  wait(1s)
  expect tab.is_focused(role(:button, "Sound")) and tab.texts(role(:tooltip)) == ["Sound"]
}

test "every button that Tab reaches has words on it or in a tooltip, in either layout" {
  set_time_limit(120s)
  (width, height) = each((360, 640), (740, 360))
  tab = open_game()
  tab.resize(width, height)
  tip(tab, "R")
  var reached = Set<Text>()
  for _ in 0..2 * tab.count(css("button")) {
    tab.press("tab")
    wait(500ms)
    [words] = tab.texts(css("button:focus")) else continue
    reached.add(tab.name_of(css("button:focus")))
    expect not words.is_empty() or tab.texts(role(:tooltip)).any(text => not text.is_empty())
  }

  expect reached.size == tab.count(css("button")) and tab.count(css("main [title]")) == 0
}

test "How to play gives the tie-break, and says why an upright flap stays shut" {
  tab = open_game()
  tab.click("How to play")
  expect tab.has_text(css(".help"), "with no ridge, it takes the one on the screen's left")
  expect tab.has_text(css(".help"), "Water beside a flap doesn't press on it")
}

test "How to play says when a ridge works, and in the workshop, where one may go" {
  tab = open_game()
  make_an_ear(tab)
  tab.click("How to play")
  expect tab.has_text(css(".help"), "just while it's on the floor and water can fall on both sides")
  expect tab.has_text(css(".help"), "an opening in the floor, or a way out, that has no flap")
}
