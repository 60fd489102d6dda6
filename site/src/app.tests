import test_tabs { css, wait }
import ./helpers { open_game, score, tip }

with test_tabs

test "the score counts the tips, and the drops inside and out" {
  tab = open_game()
  expect tab.texts(css("header h2")) == ["1. A Little Slosh"]
  expect score(tab) == "Tips 0, Par 3, Inside 3, Drained 0"

  // Of the two drops on the left, one is caught in a cup, and the other overflows to the way out.
  tip(tab, "R")
  expect score(tab) == "Tips 1, Par 3, Inside 2, Drained 1"
  tip(tab, "RL")
  expect score(tab) == "Tips 3, Par 3, Inside 0, Drained 3"
  expect tab.is_disabled("Tip left") and tab.is_disabled("Tip right")
}

test "a drop isn't counted as drained until it's seen to leave" {
  tab = open_game()
  tip(tab, "RR")
  tab.click("Tip left")
  expect score(tab) == "Tips 3, Par 3, Inside 2, Drained 1"
}

test "Undo takes back a tip and its drops, even while they're running" {
  tab = open_game()
  expect tab.is_disabled("Undo")
  tip(tab, "RR")
  tab.click("Tip left")
  wait(each(250ms, 3s))
  tab.click("Undo")
  wait(2s)
  expect score(tab) == "Tips 2, Par 3, Inside 2, Drained 1"
  tip(tab, "L")
  expect score(tab) == "Tips 3, Par 3, Inside 0, Drained 3"
}

test "a tip that's made after the winning one isn't counted, and needs no undoing" {
  tab = open_game()
  tip(tab, "RRLL")
  expect score(tab) == "Tips 3, Par 3, Inside 0, Drained 3"
  tab.click("Undo")
  expect score(tab) == "Tips 2, Par 3, Inside 2, Drained 1"
}

test "Restart puts every drop back" {
  tab = open_game()
  tip(tab, "RRL")
  tab.click("Restart")
  expect score(tab) == "Tips 0, Par 3, Inside 3, Drained 0" and tab.is_disabled("Undo")
}
