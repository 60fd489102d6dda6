import json
import test_tabs { BrowserTab, css, open_blank_tab, wait }
import ./levels { Level }
import ./making/design { Design }
import ./making/examples { cups }
import ./making/shelf { Shelf }

// Every frame has to be painted, so the tests make do with few, in a small window.
pub fn open_game(address: Str = "/", browser: Str = "tab") -> BrowserTab {
  tab = open_blank_tab(browser: browser)
  tab.set_frame_rate(4)
  tab.resize(700, 450)
  tab.visit(address)
  tab
}

pub fn open_ear(name: Str) -> BrowserTab {
  tab = open_game()
  choose_ear(tab, name)
  tab
}

pub fn choose_ear(tab: BrowserTab, name: Str) {
  tab.click("Ears")
  tab.click(css(".ear-list ol button", showing: name))
}

// Clicks a tip for each L or R, and waits for the water.
pub fn tip(tab: BrowserTab, ways: Str) {
  for way in ways.bytes {
    tab.click(if way == 'L' { "Tip left" } else { "Tip right" })
  }

  wait(3s + 500ms * ways.size)
}

pub fn title(tab: BrowserTab) -> Text { tab.texts(css("main > header h2")).join("") }
pub fn message(tab: BrowserTab) -> Text { tab.texts(css(".message [role=status]")).join("") }
pub fn score(tab: BrowserTab) -> Text { tab.texts(css(".score > div")).join(", ") }

pub fn state(tab: BrowserTab) -> Text { "{title(tab)}: {score(tab)}" }

pub const first_ear = "1. A Little Slosh: Tips 0, Par 3, Inside 3, Drained 0"
pub const brimful_after_two = "2. Brimful: Tips 2, Par 4, Inside 2, Drained 3"
pub const cups_after_two = "Cups: Tips 2, Par 3, Inside 1, Drained 2"

pub fn reloaded(tab: BrowserTab) -> Text {
  tab.reload()
  wait(100ms)
  state(tab)
}

// Gives each of these levels a best that's so many tips over its par, and the others none.
pub fn store_bests(tab: BrowserTab, won: [Level], over_par: Int = 0) {
  bests = won.map(level => "\"{level.name}\":{level.par + over_par}").join(",")
  tab.store(:local, "progress", "\{\"bests\":\{{bests}}}")
}

pub fn link_to(design: Design) -> Text { "/#{design.fragment()}" }

pub fn two_tips_into_cups() -> BrowserTab {
  tab = open_game(address: link_to(cups))
  wait(100ms)
  tip(tab, "RR")
  tab
}

// Opens the game with these in My ears.
pub fn open_with(designs: [Design]) -> BrowserTab {
  var shelf = Shelf()
  for i, design in designs { shelf.add("{i}", design) }
  tab = open_game()
  tab.store(:local, "my-ears", json.encode(shelf))
  tab.reload()
  tab
}

// Opens the list, and waits for its checks.
pub fn open_list(tab: BrowserTab) {
  tab.click("Ears")
  wait(100ms)
}

pub fn choose_mine(tab: BrowserTab, name: Str) {
  open_list(tab)
  tab.click(css(".my-ears .choice", showing: name))
}

pub fn delete_mine(tab: BrowserTab, name: Str) {
  open_list(tab)
  tab.click("Delete {name}")
  tab.click("Delete")
  tab.click("Close")
}

// The words on each card in My ears.
pub fn my_cards(tab: BrowserTab) -> List<Text> {
  open_list(tab)
  cards = tab.texts(css(".my-ears .choice"))
  tab.click("Close")
  cards
}

// The scores of the first two ears, the total, and the cards in My ears.
pub fn records(tab: BrowserTab) -> List<Text> {
  open_list(tab)
  found = tab.texts(css(".ear-list ol small"))[..2]
    + tab.texts(css(".ear-list hgroup p, .my-ears .choice"))
  tab.click("Close")
  found
}

pub const board = css(".board svg")

pub fn edit_mine(tab: BrowserTab, name: Str) {
  tab.click("Ears")
  tab.click("Edit {name}")
}

pub fn make_an_ear(tab: BrowserTab) {
  tab.click("Ears")
  tab.click("Make an ear")
}

// Opens the workshop on this design, which is all that My ears has.
pub fn open_workshop(design: Design) -> BrowserTab {
  tab = open_with([design])
  edit_mine(tab, design.name)
  tab
}

// Clicks with a tool, at a place that's in cells from the middle of the top left one.
pub fn use_tool(tab: BrowserTab, tool: Str, x: F64, y: F64) {
  tab.click(tool)
  tab.point_at(board, x + 1.0, y + 1.0)
  tab.pointer_down()
  tab.pointer_up()
}

// Goes from a made ear's game to its drawing, and digs the board's bottom right cell.
pub fn dig_far_cell(tab: BrowserTab) {
  tab.click("Back to drawing")
  use_tool(tab, "Canal", 6.0, 6.0)
}

// It waits for the check first.
pub fn press_play(tab: BrowserTab) {
  wait(100ms)
  tab.click("Play")
}

pub fn verdict(tab: BrowserTab) -> Text {
  wait(100ms)
  tab.texts(css(".verdict")).join("")
}

pub fn saved_designs(tab: BrowserTab) -> List<Design> {
  shelf =
    json.try_decode<Shelf>(tab.stored(:local, "my-ears") else "\{}") else panic("it can't be read")
  shelf.ears.values().map(ear => ear.design)
}
