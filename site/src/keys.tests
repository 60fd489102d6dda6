import test_tabs { BrowserTab, css, wait }
import ./helpers { choose_ear, make_an_ear, message, open_game, saved_designs, score, verdict }
import ./making/examples { drawn, two_cups }

with test_tabs

fn press_all(tab: BrowserTab, keys: Str) {
  for key in keys.words() { tab.press(key) }
}

// Tabs on to this button, and presses it.
fn reach(tab: BrowserTab, button: Str) {
  for _ in 0..40 {
    if tab.is_focused(button) { return tab.press("enter") }
    tab.press("tab")
  }

  panic("Tab never reaches {button}")
}

test "an ear can be made, drawn and won with the keyboard alone" {
  set_time_limit(120s)
  tab = open_game()
  reach(tab, "Ears")
  reach(tab, "Make an ear")
  expect tab.is_focused(css(".board")) and tab.is_visible(css(".cursor"))
  press_all(tab, "shift+down o space up c shift+right shift+down o space shift+right enter")
  press_all(tab, "up left shift+right 1 shift+right")
  expect saved_designs(tab)[0].drawing == two_cups(1) and verdict(tab) == "Par 3"
  expect tab.texts(css(".board [aria-live]"))
    == ["Row 1, column 3: canal, way out right with a flap of 1, passage left"]

  reach(tab, "Play")
  press_all(tab, "right right left")
  wait(5s)
  expect score(tab) == "Tips 3, Par 3, Inside 0, Drained 3"
}

test "every other tool has a key, and each press that draws is one change" {
  tab = open_game()
  make_an_ear(tab)
  press_all(tab, "p shift+right shift+right shift+right f space left t space left g g space")
  press_all(tab, "w shift+left e shift+down")
  expect saved_designs(tab)[0].drawing == drawn(". v-*\n  |\n  E")
  press_all(tab, "z z z z z ctrl+z")
  expect saved_designs(tab)[0].drawing == drawn(".-.-.")
}

test "a tool can be chosen with Tab, and an arrow goes back to the board" {
  tab = open_game()
  make_an_ear(tab)
  reach(tab, "Drop")
  press_all(tab, "left space")
  expect saved_designs(tab)[0].drawing == drawn("o")
}

test "while drawing or typing a name, the game's keys leave the game alone" {
  tab = open_game()
  tab.press("right")
  wait(3s)
  make_an_ear(tab)
  for target in [css(".board"), "Drop", "Name"] {
    tab.focus(target)
    press_all(tab, "left right right up down a d d h r z")
  }

  expect tab.value("Name").contains("addhrz")
  tab.press("3")
  expect tab.attribute("Canal", "aria-pressed") == "true"
  choose_ear(tab, "A Little Slosh")
  wait(3s)
  expect score(tab) == "Tips 1, Par 3, Inside 2, Drained 1" and message(tab).starts_with("Each tip")
}
