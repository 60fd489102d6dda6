import test_tabs { BrowserTab, css, wait }
import /site/src/helpers { open_game, score }

with test_tabs

const stage = css(".stage")
const untouched = "Tips 0, Par 3, Inside 3, Drained 0"
const tipped_right = "Tips 1, Par 3, Inside 2, Drained 1"

// Presses at this share of the stage's height, and drags some pixels to the right.
fn drag(tab: BrowserTab, height: F64, pixels: F64) {
  box = tab.bounding_box(stage)
  tab.point_at(stage, box.width / 2.0, box.height * height)
  tab.pointer_down()
  tab.point_at(stage, box.width / 2.0 + pixels, box.height * height)
}

fn score_after_letting_go(tab: BrowserTab) -> Text {
  tab.pointer_up()
  wait(2s)
  score(tab)
}

test "the head turns like a wheel, so the top goes right as the bottom goes left" {
  tab = open_game()
  drag(tab, 0.2, 90.0)
  expect score(tab) == untouched
  expect score_after_letting_go(tab) == tipped_right

  tab.click("Undo")
  drag(tab, 0.8, -90.0)
  expect score_after_letting_go(tab) == tipped_right
}

test "a short drag, or one that's brought back, isn't a tip" {
  tab = open_game()
  drag(tab, 0.2, 15.0)
  expect score_after_letting_go(tab) == untouched

  drag(tab, 0.2, 90.0)
  box = tab.bounding_box(stage)
  tab.point_at(stage, box.width / 2.0, box.height * 0.2)
  expect score_after_letting_go(tab) == untouched
}

test "a key that's pressed during a drag takes its place" {
  tab = open_game()
  drag(tab, 0.2, -90.0)
  tab.press("right")
  expect score_after_letting_go(tab) == tipped_right
}

test "a finger tips him too, unless the touch is interrupted" {
  tab = open_game()
  box = tab.bounding_box(stage)
  for is_interrupted in [true, false] {
    tab.finger_down(stage, box.width / 2.0, box.height * 0.2)
    tab.finger_move(stage, box.width / 2.0 + 90.0, box.height * 0.2)
    if is_interrupted { tab.cancel_touch() } else { tab.finger_up() }
    wait(2s)
    expect score(tab) == (if is_interrupted { untouched } else { tipped_right })
  }
}
