import test_tabs { BrowserTab, css, open_blank_tab, wait }

// Every frame has to be painted, so the tests make do with few.
pub fn open_game() -> BrowserTab {
  tab = open_blank_tab()
  tab.set_frame_rate(4)
  tab.visit("/")
  tab
}

// Clicks a tip for each L or R, and waits for the water.
pub fn tip(tab: BrowserTab, ways: Str) {
  for way in ways.bytes {
    tab.click(if way == 'L' { "Tip left" } else { "Tip right" })
  }

  wait(3s + 500ms * ways.size)
}

pub fn message(tab: BrowserTab) -> Text { tab.texts(css(".message [role=status]")).join("") }
pub fn score(tab: BrowserTab) -> Text { tab.texts(css(".score > div")).join(", ") }
