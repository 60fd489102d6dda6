import test_tabs { BrowserTab, css, open_blank_tab, wait }

// Every frame has to be painted, so the tests make do with few, in a small window.
pub fn open_game() -> BrowserTab {
  tab = open_blank_tab()
  tab.set_frame_rate(4)
  tab.resize(700, 450)
  tab.visit("/")
  tab
}

pub fn open_ear(name: Str) -> BrowserTab {
  tab = open_game()
  choose_ear(tab, name)
  tab
}

pub fn choose_ear(tab: BrowserTab, name: Str) {
  tab.click("Ears")
  tab.click(css(".ear-list li button", showing: name))
}

// Clicks a tip for each L or R, and waits for the water.
pub fn tip(tab: BrowserTab, ways: Str) {
  for way in ways.bytes {
    tab.click(if way == 'L' { "Tip left" } else { "Tip right" })
  }

  wait(3s + 500ms * ways.size)
}

pub fn title(tab: BrowserTab) -> Text { tab.texts(css("main > header h2")).join("") }
pub fn message(tab: BrowserTab) -> Text { tab.texts(css(".message [role=status]")).join("") }
pub fn score(tab: BrowserTab) -> Text { tab.texts(css(".score > div")).join(", ") }
