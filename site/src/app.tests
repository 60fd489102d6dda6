import test_tabs { open_tab }

test "tipping the head drains the ear" with test_tabs {
  tab = open_tab("/")
  expect tab.is_visible("5 inside, 0 drained")
  for way in ["left", "left", "left", "right", "left"] { tab.click("Tip {way}") }
  expect tab.is_visible("0 inside, 5 drained")
}
