// Picking up a game after a reload.
import test_tabs { BrowserTab, css, role, wait }
import ./helpers {
  brimful_after_two, choose_ear, choose_mine, cups_after_two, edit_mine, first_ear, link_to,
  message, my_cards, open_ear, open_game, open_with, press_play, reloaded, score, state,
  store_bests, tip, title, two_tips_into_cups, use_tool,
}
import ./making/design { Design }
import ./making/examples { cups, drawn, stuck }
import ./views/sight { described_down, look }

with test_tabs

const first_ten = "LLLRRLRLLR"
const after_ten = "Tips 10, Par 19, Inside 6, Drained 5"

// The drops that are painted in each level stretch of an ear that's upside down.
fn painted(tab: BrowserTab, ear: Ear) -> List<Int> { look(tab, ear, :up, sight => sight.drops()) }

test "a game comes back as it was left, and plays on to a win, which isn't kept" {
  set_time_limit(120s)
  tab = open_ear("The Labyrinth")
  tip(tab, first_ten)
  tab.click("Hint")
  water = painted(tab, levels[17].ear())
  tab.reload()

  // It's all there at once, with no old tips to watch.
  expect state(tab) == "18. The Labyrinth: {after_ten}" and described_down(tab) == :up
  wait(250ms)
  expect painted(tab, levels[17].ear()) == water and water.sum() == 6
  tab.click("Hint")
  expect message(tab) == "Try tipping right From here it can be done in 9 tips."
  tip(tab, "RLRRRRLLR")
  expect message(tab) == "Ahh, he can hear! Dry in 19 tips, the fewest possible."
  expect tab.is_visible(role(:img, "3 of 3 stars"))
  expect reloaded(tab) == first_ear
  tab.click("Ears")
  expect tab.texts(css(".choice", showing: "Labyrinth")) == ["18. The Labyrinth Best 19, par 19"]
}

test "after a reload, Undo takes back a restart and the tips before it" {
  set_time_limit(120s)
  tab = open_ear("The Labyrinth")
  tip(tab, first_ten)
  tab.click("Restart")
  expect reloaded(tab) == "18. The Labyrinth: Tips 0, Par 19, Inside 11, Drained 0"
  tab.click("Undo")
  expect score(tab) == after_ten
  for _ in 0..8 { tab.click("Undo") }
  expect score(tab) == "Tips 2, Par 19, Inside 11, Drained 0"
  expect reloaded(tab) == "18. The Labyrinth: Tips 2, Par 19, Inside 11, Drained 0"
}

test "a game that was saved in this form still opens, with just the Undos that it had left" {
  trail = `{"moves":["right","left","restart","right"],"undos_left":2}`
  tab = open_with([cups])
  tab.store(:local, "game", `{"ear":{"level":"Brimful"},"trail":` + trail + "}")
  expect reloaded(tab) == "2. Brimful: Tips 1, Par 4, Inside 2, Drained 3"
  tab.click("Undo")
  expect score(tab) == "Tips 0, Par 4, Inside 5, Drained 0"
  tab.click("Undo")
  expect state(tab) == brimful_after_two and tab.is_disabled("Undo")
}

test "a tip counts once, even if its water is running at the reload" {
  set_time_limit(120s)
  tab = open_ear("The Labyrinth")
  tab.click("Tip right")
  wait(each(0ms, 750ms))
  expect not tab.is_visible("Stranded!")
  for _ in 0..2 {
    expect reloaded(tab) == "18. The Labyrinth: Tips 1, Par 19, Inside 4, Drained 7"
    expect tab.is_visible("Stranded!")
  }

  tab.click("Undo the mistake")
  expect score(tab) == "Tips 0, Par 19, Inside 11, Drained 0" and state(tab) == reloaded(tab)
}

test "a tickled game comes back tickled" {
  tab = open_ear("Tiptoe")
  tip(tab, "L")
  expect state(tab) == reloaded(tab) and message(tab).starts_with("Hee hee, that tickles!")
  tab.press("right")
  expect tab.is_disabled("Tip left") and score(tab).starts_with("Tips 1,")
  tab.click("Undo the mistake")
  expect score(tab).starts_with("Tips 0,") and tab.is_enabled("Tip left")
}

test "a win counts if its water is running at the reload" {
  tab = open_game()
  for way in ["right", "right", "left"] { tab.press(way) }
  expect reloaded(tab) == "2. Brimful: Tips 0, Par 4, Inside 5, Drained 0"
}

test "a won game is kept again once it's undone or restarted, and Next ear is kept at once" {
  set_time_limit(120s)
  (button, expected) = each(
    ("Undo", "2. Brimful: Tips 3, Par 4, Inside 1, Drained 4"),
    ("Restart", "2. Brimful: Tips 0, Par 4, Inside 5, Drained 0"),
    ("Next ear", "3. The Flap: Tips 0, Par 5, Inside 4, Drained 0"),
  )
  tab = open_ear("Brimful")
  tip(tab, "RLRR")
  tab.click(button)
  expect reloaded(tab) == expected
}

test "choosing another ear replaces the game, even before a tip" {
  set_time_limit(120s)
  tab = open_ear("Brimful")
  tip(tab, "RL")
  choose_ear(tab, "The Flap")
  expect reloaded(tab) == "3. The Flap: Tips 0, Par 5, Inside 4, Drained 0"
  choose_ear(tab, "Brimful")
  expect score(tab) == "Tips 0, Par 4, Inside 5, Drained 0" and tab.is_disabled("Undo")
}

test "two tabs each hold their own game, and the one that last tipped is kept" {
  set_time_limit(120s)
  first = open_ear("Brimful")
  tip(first, "RL")
  second = open_game()
  expect state(second) == brimful_after_two
  choose_ear(second, "Tiptoe")
  tip(second, "R")
  expect state(first) == brimful_after_two
  tip(first, "R")
  expect title(second) == "8. Tiptoe"
  expect reloaded(second) == "2. Brimful: Tips 3, Par 4, Inside 1, Drained 4"
}

test "an undo, a restart or a choice makes a tab's game the kept one, and nothing else does" {
  set_time_limit(120s)
  (deed, expected) = each(
    ("Undo", "2. Brimful: Tips 0"),
    ("Restart", "2. Brimful: Tips 0"),
    ("Ears", "2. Brimful: Tips 1"),
    ("Hint", "8. Tiptoe: Tips 0"),
  )
  first = open_ear("Brimful")
  first.press("right")
  second = open_ear("Tiptoe")
  if deed == "Ears" { choose_ear(first, "Brimful") } else { first.click(deed) }
  wait(2s)
  first.close()
  expect reloaded(second).starts_with(expected)
}

test "a key that does nothing doesn't replace another tab's game" {
  set_time_limit(120s)
  idle = open_game()
  busy = open_ear("Tiptoe")
  for key in ["z", "r"] { idle.press(key) }
  expect reloaded(busy).starts_with("8. Tiptoe")
}

test "a tab that slept through another's save still replaces it" {
  tab = open_ear("Brimful")
  tab.store(:local, "game", "null", is_heard: false)
  choose_ear(tab, "Brimful")
  expect reloaded(tab).starts_with("2. Brimful")
}

test "a saved game that can't be read, or whose level has gone, opens the first wet ear" {
  set_time_limit(120s)
  (text, expected) = each(
    (`{"ear":{"level":"Tiptoe"},"trail":{"moves":["left"],"undos_left":1}}`, "8. Tiptoe: Tips 1"),
    (`{"ear":{"level":"Tiptoe"},"trail":{"moves":["left"],"undos_left":2}}`, "2. Brimful: Tips 0"),
    (`{"ear":{"level":"Gone"},"trail":{"moves":["left"],"undos_left":1}}`, "2. Brimful: Tips 0"),
    ("[oops", "2. Brimful: Tips 0"),
  )
  tab = open_game()
  store_bests(tab, levels[..1])
  tab.store(:local, "game", text)
  expect reloaded(tab).starts_with(expected)
}

test "if there's no room to keep a game, the page says so once, and covers no button" {
  tab = open_game()
  tab.resize(360, 640)
  tab.set_storage_full(true)
  for ways in ["R", "R"] {
    tip(tab, ways)
    expect tab.texts(css(".toast")) == ["This browser wouldn't keep your game. ×"]

    // This fails if a notice is in the way.
    tab.point_at("Tip right", 30.0, 30.0)
  }

  expect score(tab) == "Tips 2, Par 3, Inside 2, Drained 1"
}

test "a game in a friend's ear comes back, and its win is that ear's alone" {
  set_time_limit(120s)
  tab = two_tips_into_cups()
  expect reloaded(tab) == cups_after_two
  tip(tab, "L")
  expect message(tab) == "Ahh, he can hear! Dry in 3 tips, the fewest possible."
  expect my_cards(tab) == ["Cups Best 3, par 3"]
  tab.click("Ears")
  expect tab.is_visible("0 of 54 stars") and reloaded(tab) == first_ear
}

test "a made ear's game shows at once, and takes no move until it has been checked" {
  set_time_limit(120s)
  tab = two_tips_into_cups()
  kept = tab.stored(:local, "game")
  tab.reload()
  expect state(tab) == "Cups: Tips 2, Par …, Inside 1, Drained 2"
  expect message(tab) == "Checking this ear…"
    and tab.count(css(".tip:enabled, .tools :enabled")) == 0
  for key in ["left", "z", "r"] { tab.press(key) }
  wait(100ms)
  expect state(tab) == cups_after_two and tab.stored(:local, "game") == kept
  tab.click("Undo")
  expect reloaded(tab).starts_with("Cups: Tips 1, Par 3")
}

test "a link starts its ear afresh, even if that's the kept one" {
  set_time_limit(120s)
  first = two_tips_into_cups()
  first.close()
  tab = open_game(address: link_to(cups))
  wait(100ms)
  expect state(tab) == "Cups: Tips 0, Par 3, Inside 3, Drained 0" and state(tab) == reloaded(tab)
  expect tab.is_disabled("Undo")
}

test "a reload in the workshop goes back to the game, unless its ear is drawn differently" {
  set_time_limit(120s)
  (is_undone, expected) =
    each((true, "Mugs: Tips 2, Par 3, Inside 1, Drained 2"), (false, first_ear))
  tab = two_tips_into_cups()
  tab.click("Back to drawing")
  tab.type("Name", "Mugs")
  use_tool(tab, "Canal", 0.0, 1.0)
  if is_undone { tab.click("Undo") }
  expect title(tab) == "Workshop" and reloaded(tab) == expected
}

test "drawing another ear leaves the game alone, until that ear is played" {
  set_time_limit(120s)
  tab = open_with([cups])
  choose_ear(tab, "Brimful")
  tip(tab, "RL")
  edit_mine(tab, "Cups")
  expect reloaded(tab) == brimful_after_two
  edit_mine(tab, "Cups")
  press_play(tab)
  expect reloaded(tab) == "Cups: Tips 0, Par 3, Inside 3, Drained 0"
}

test "the game comes back in the right one of two ears that look the same" {
  tab = open_with([Design { ..cups, name: "Mugs" }, cups])
  choose_mine(tab, "Cups")
  tab.press("right")
  expect reloaded(tab).starts_with("Cups: Tips 1,")
}

test "a saved game in an ear that doesn't pass isn't played" {
  tab = open_with([stuck])
  trail = Trail { moves: [:right], undos_left: 1 }
  tab.store(:local, "game", json.encode(KeptGame { ear: :mine("0", stuck.drawing), trail }))
  expect reloaded(tab) == first_ear
}
