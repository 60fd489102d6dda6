import json
import test_tabs { BrowserTab, css, role, wait }
import /site/src/helpers {
  choose_mine, delete_mine, dig_far_cell, link_to, message, my_cards, open_ear, open_game,
  open_list, open_with, press_play, records, saved_designs, score, store_bests, tip, title,
}
import /site/src/levels { levels }
import /site/src/making/design { Design }
import /site/src/making/examples { cups, drawn, midway, stuck }

with test_tabs

test "a made ear has hints, Undo and stars, and keeps its own best through a reload" {
  set_time_limit(120s)
  tab = open_with([Design { ..cups, name: "Mugs" }, cups])
  choose_mine(tab, "Cups")
  expect title(tab) == "Cups" and score(tab) == "Tips 0, Par 3, Inside 3, Drained 0"
  tab.click("Hint")
  expect message(tab) == "Try tipping right From here it can be done in 3 tips."
  tip(tab, "RRR")
  tab.click("Undo")
  tip(tab, "L")
  expect message(tab) == "Ahh, he can hear! Dry in 3 tips, the fewest possible."
  expect tab.is_visible(role(:img, "3 of 3 stars")) and tab.stored(:local, "progress") is none
  tab.reload()
  expect title(tab) == "1. A Little Slosh"
  expect my_cards(tab) == ["Mugs Par 3", "Cups Best 3, par 3"]
}

test "winning a made ear leads to no next ear, and isn't the end of the game" {
  set_time_limit(120s)
  tab = open_with([Design { name: "A Little Slosh", drawing: drawn(midway) }])
  store_bests(tab, levels[each(0, 1)..])
  bests = tab.stored(:local, "progress") else panic("they were just stored")
  choose_mine(tab, "A Little Slosh")
  tip(tab, "R")
  expect message(tab) == "Ahh, he can hear! Dry in 1 tip, the fewest possible."
  expect tab.count(css(".message button", text: "Next ear")) == 0
  expect tab.stored(:local, "progress") == bests
}

test "a saved ear that can't be dried can't be played" {
  tab = open_with([stuck])
  expect my_cards(tab) == ["Stuck Unfinished"]
  choose_mine(tab, "Stuck")
  expect title(tab) != "Stuck"
}

test "choosing the made ear that's in play doesn't disturb its game" {
  tab = open_with([cups])
  choose_mine(tab, "Cups")
  tab.press("right")
  choose_mine(tab, "Cups")
  expect score(tab).starts_with("Tips 1, Par 3")
}

test "deleting asks first, and leaves the ear if it's in play" {
  tab = open_with([cups, Design { ..cups, name: "Mugs" }])
  choose_mine(tab, "Cups")
  open_list(tab)
  tab.click("Delete Cups")
  expect tab.is_visible("Delete “Cups”?")
  tab.click("Cancel")
  expect tab.count(css(".my-ears li")) == 2
  tab.click("Close")
  delete_mine(tab, "Cups")
  expect title(tab) == "1. A Little Slosh"
  tab.reload()
  expect my_cards(tab) == ["Mugs Par 3"]
}

test "a copy of an ear is of its start, however far its game has gone" {
  tab = open_ear("An Earful")
  tab.press("left")
  open_list(tab)
  tab.click("Copy this ear")
  tab.reload()
  expect my_cards(tab) == ["An Earful Par 10"]
}

test "an ear that's deleted in another tab can be finished, and stays deleted" {
  set_time_limit(120s)
  first = open_with([cups])
  choose_mine(first, "Cups")
  delete_mine(open_game(), "Cups")
  tip(first, "RRL")
  expect title(first) == "A deleted ear" and score(first) == "Tips 3, Par 3, Inside 0, Drained 3"
  expect my_cards(first) == []
}

test "My ears that can't be read leave the records alone" {
  tab = open_game()
  store_bests(tab, levels[..1])
  tab.store(:local, "my-ears", `{"ears":{"a":{"design":{"name":"x","drawing":"ooo"}}}}`)
  tab.reload()
  expect title(tab) == "2. Brimful" and my_cards(tab) == []
}

fn open_cups_with_best(tips: Int) -> BrowserTab {
  record = "\{\"drawing\":\"{cups.drawing.code()}\",\"tips\":{tips}}"
  ear = "\{\"design\":{json.encode(cups)},\"record\":{record}}"
  tab = open_game()
  tab.store(:local, "my-ears", "\{\"ears\":\{\"a\":{ear}}}")
  tab
}

test "a made ear's saved best has its own stars, which aren't among the 54" {
  set_time_limit(120s)
  (best, stars) = each((3, 3), (7, 2), (8, 1))
  tab = open_cups_with_best(best)
  expect records(tab) == ["Par 3", "Par 4", "0 of 54 stars", "Cups Best {best}, par 3"]
  open_list(tab)
  expect tab.count(css(".my-ears .earned")) == stars
}

test "a made ear's best that's below par is no best, and a real win replaces it" {
  set_time_limit(120s)
  tab = open_cups_with_best(each(2, -4))
  expect my_cards(tab) == ["Cups Par 3"]
  open_list(tab)
  expect tab.count(css(".my-ears .earned")) == 0
  tab.click(css(".my-ears .choice"))
  tip(tab, "RLRRL")
  tab.reload()
  expect my_cards(tab) == ["Cups Best 5, par 3"]
}

test "an ear has one best, so a win in a changed drawing replaces the old drawing's" {
  set_time_limit(120s)
  tab = open_with([cups])
  choose_mine(tab, "Cups")
  tip(tab, "RRL")
  dig_far_cell(tab)
  press_play(tab)
  tip(tab, "RRL")
  expect my_cards(tab) == ["Cups Best 3, par 3"]
  tab.click("Back to drawing")
  tab.click("Undo")
  expect my_cards(tab) == ["Cups Par 3"]
}

test "a win in a drawing that another tab has changed is praised, but isn't counted" {
  set_time_limit(120s)
  first = open_with([cups])
  choose_mine(first, "Cups")
  second = open_game()
  dig_far_cell(second)
  tip(first, "RRL")
  expect message(first) == "Ahh, he can hear! Dry in 3 tips, the fewest possible."
  second.click("Undo")
  expect saved_designs(first) == [cups] and my_cards(first) == ["Cups Par 3"]
}

test "a list that's too long for one frame ends up with every card" {
  set_time_limit(120s)
  tab = open_with(List.filled(45, cups))
  tab.click("Ears")
  wait(2s)
  expect tab.texts(css(".my-ears .choice")) == List.filled(45, "Cups Par 3")
}

// Whether all of the target is inside the list's frame, and below `top`.
fn is_in_sight(tab: BrowserTab, target: Str, top: F64 = 0.0) -> Bool {
  (box, frame) = (tab.bounding_box(target), tab.bounding_box(css(".ear-list")))
  box.y >= max(top, frame.y) and box.y + box.height <= frame.y + frame.height
}

test "on a phone, the list opens with both Close and the made ear that's in play in sight" {
  set_time_limit(120s)
  (width, height) = each((360, 640), (320, 568), (740, 360))
  tab = open_with(List.filled(each(0, 25), Design { ..cups, name: "Mugs" }))
  tab.resize(width, height)
  tab.visit(link_to(cups))
  wait(100ms)
  open_list(tab)
  wait(1s)
  header = tab.bounding_box(css(".ear-list > header"))
  expect is_in_sight(tab, css(".choice", showing: "Cups"), top: header.y + header.height)
  expect is_in_sight(tab, "Close")
  tab.click("Close")
  expect tab.count(css(".ear-list")) == 0
}

test "Close stays where it is, and on top, however far the list is scrolled" {
  tab = open_with([cups])
  tab.resize(360, 640)
  open_list(tab)
  (close, first_card) = (tab.bounding_box("Close"), css(".choice", showing: "Slosh"))
  for pixels in [200.0, 5000.0, -700.0] {
    card = tab.bounding_box(first_card)
    tab.scroll_by(css(".ear-list"), 0.0, pixels)
    wait(500ms)
    expect tab.bounding_box(first_card) != card and tab.bounding_box("Close") == close

    // This fails if a card is in the way.
    tab.point_at("Close", close.width / 2.0, close.height / 2.0)
  }
}
