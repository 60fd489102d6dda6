import test_tabs { role, wait }
import /site/src/helpers { open_game }

with test_tabs

test "the keyboard can find out what the Sound button is" {
  tab = open_game()
  tab.press("tab")
  tab.press("tab")
  wait(1s)
  expect tab.is_focused("Sound") and tab.texts(role(:tooltip)) == ["Sound"]
}
