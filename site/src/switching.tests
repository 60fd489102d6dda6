// What becomes of a game when an ear is chosen or deleted, or the workshop is left.
import json
import random
import test_tabs { BrowserTab, wait }
import ./helpers {
  brimful_after_two, choose_ear, choose_mine, cups_after_two, delete_mine, dig_far_cell, edit_mine,
  first_ear, message, my_cards, open_ear, open_game, open_list, open_with, press_play, reloaded,
  saved_designs, score, state, tip, title, two_tips_into_cups, use_tool,
}
import ./making/design { Design }
import ./making/drawing { Drawing }
import ./making/examples { cups, drawn, pit, square }
import ./making/shelf { Shelf }

with test_tabs

test "choosing a won ear from the list starts it afresh only once its water has stopped" {
  set_time_limit(120s)
  tab = open_with([cups])
  tip(tab, "RRL")
  choose_ear(tab, "A Little Slosh")
  expect state(tab) == first_ear and tab.is_disabled("Undo")

  for way in ["right", "right", "left"] { tab.press(way) }
  choose_ear(tab, "A Little Slosh")
  wait(5s)
  expect message(tab) == "Ahh, he can hear! Dry in 3 tips, the fewest possible."
}

test "deleting the workshop's ear, in either tab, shuts it on the game in another ear" {
  set_time_limit(120s)
  is_in_second_tab = each(false, true)
  tab = open_with([cups])
  choose_ear(tab, "Brimful")
  tip(tab, "RL")
  edit_mine(tab, "Cups")
  delete_mine(if is_in_second_tab { open_game() } else { tab }, "Cups")
  expect state(tab) == brimful_after_two and tab.is_enabled("Undo")
  expect reloaded(tab) == brimful_after_two and tab.is_enabled("Undo")
}

test "in the workshop, Copy this ear copies the drawing without its best, and leaves the game" {
  set_time_limit(120s)
  tab = open_with([cups])
  choose_mine(tab, "Cups")
  tip(tab, "RRL")
  choose_ear(tab, "Brimful")
  tip(tab, "RL")
  edit_mine(tab, "Cups")
  tab.click("Wall")
  open_list(tab)
  tab.click("Copy this ear")
  expect title(tab) == "Workshop" and saved_designs(tab) == [cups, cups]
  expect tab.attribute("Canal", "aria-pressed") == "true" and tab.is_disabled("Undo")
  expect my_cards(tab) == ["Cups Best 3, par 3", "Cups Par 3"]
  choose_ear(tab, "Brimful")
  expect state(tab) == brimful_after_two
}

test "a deleted ear's game doesn't come back, and deleting it doesn't replace another tab's" {
  set_time_limit(120s)
  has_other_tab = each(false, true)
  tab = two_tips_into_cups()
  if has_other_tab { open_ear("Brimful").close() }
  delete_mine(tab, "Cups")
  expect state(tab) == first_ear
  expect reloaded(tab)
    == (if has_other_tab { "2. Brimful: Tips 0, Par 4, Inside 5, Drained 0" } else { first_ear })
}

fn two_tips_with_pit_listed() -> BrowserTab {
  tab = open_with([cups, Design { name: "Pit", drawing: drawn(pit) }])
  choose_mine(tab, "Cups")
  tip(tab, "RR")
  tab
}

test "deleting another ear, while the game's is drawn differently, doesn't cost the game" {
  set_time_limit(120s)
  tab = two_tips_with_pit_listed()
  dig_far_cell(tab)
  delete_mine(tab, "Pit")
  tab.click("Undo")
  choose_mine(tab, "Cups")
  expect state(tab) == cups_after_two and reloaded(tab) == cups_after_two
}

test "deleting another ear leaves a tab in its game, although a second tab has redrawn that" {
  set_time_limit(120s)
  first = two_tips_with_pit_listed()
  dig_far_cell(open_game())
  delete_mine(first, "Pit")
  expect state(first) == cups_after_two
}

// Changes the drawing of the first of My ears, as another tab would.
fn redraw_elsewhere(tab: BrowserTab, drawing: Drawing) {
  var shelf = json.decode<Shelf>(tab.stored(:local, "my-ears") else "") catch _ {
    panic("it can't be read")
  }

  shelf.redesign("0", Design { ..shelf.ears["0"].design, drawing })
  tab.store(:local, "my-ears", json.encode(shelf))
}

test "deleting ends a game only if it's that ear's, or the workshop shuts on its old drawing" {
  set_time_limit(120s)
  (deleted, in_workshop, is_redrawn) =
    (each("Pit", "Cups"), each("", "Cups", "Pit"), each(false, true))
  tab = two_tips_with_pit_listed()
  if in_workshop != "" { edit_mine(tab, in_workshop) }
  var drawing = copy cups.drawing
  if is_redrawn { drawing.set_fill(square(6, 6), :canal) }
  redraw_elsewhere(tab, drawing)
  delete_mine(tab, deleted)

  is_ended = deleted == "Cups" or (deleted == in_workshop and is_redrawn)
  if not is_ended { redraw_elsewhere(tab, cups.drawing) }

  // A bad link leaves the workshop without choosing an ear.
  if in_workshop != "" and in_workshop != deleted { tab.visit("/#ear=") }
  wait(100ms)
  expect state(tab) == (if is_ended { first_ear } else { cups_after_two })
}

test "Play goes back to the game, unless it's won or its drawing has changed" {
  set_time_limit(120s)
  afresh = "Mugs: Tips 0, Par 3, Inside 3, Drained 0"
  tab = two_tips_into_cups()
  dig_far_cell(tab)
  tab.click("Undo")
  tab.type("Name", "Mugs")
  press_play(tab)
  expect state(tab) == "Mugs: Tips 2, Par 3, Inside 1, Drained 2"
  tab.click("Undo")
  expect score(tab).starts_with("Tips 1,")
  tip(tab, "RL")
  expect message(tab) == "Ahh, he can hear! Dry in 3 tips, the fewest possible."

  tab.click("Back to drawing")
  press_play(tab)
  expect state(tab) == afresh
  tip(tab, "R")
  dig_far_cell(tab)
  press_play(tab)
  expect state(tab) == afresh and tab.is_disabled("Undo")
}

test "Play starts a won game afresh, even if its water is still running" {
  tab = two_tips_into_cups()
  tab.click("Tip left")
  tab.click("Back to drawing")
  press_play(tab)
  expect state(tab) == "Cups: Tips 0, Par 3, Inside 3, Drained 0"
}

type Deed = dig | fill | undo | rename | visit_pit
type WayBack = play | list | reload

// Only the far cell is ever changed, so every drawing passes.
test "however the workshop is left, a game goes on just if its drawing is as it was" {
  set_time_limit(120s)
  way_back = WayBack.all[each(0..WayBack.all.size)]
  var rng = random.new(u64(each(0..5)))
  tab = two_tips_with_pit_listed()
  dig_far_cell(tab)
  for i in 0..5 {
    match Deed.all[rng.below(Deed.all.size)] {
      :dig => use_tool(tab, "Canal", 6.0, 6.0)
      :fill => use_tool(tab, "Flesh", 6.0, 6.0)
      :undo => if tab.is_enabled("Undo") { tab.click("Undo") }
      :rename => tab.type("Name", "Cups {i}")
      :visit_pit => for name in ["Pit", saved_designs(tab)[0].name] { edit_mine(tab, name) }
    }
  }

  now = saved_designs(tab)[0]
  match way_back {
    :play => press_play(tab)
    :list => choose_mine(tab, now.name)
    :reload => _ = reloaded(tab)
  }

  is_as_it_was = now.drawing == cups.drawing
  expect tab.is_enabled("Undo") == is_as_it_was
  expect state(tab) == match (is_as_it_was, way_back) {
    (true, _) => "{now.name}: Tips 2, Par 3, Inside 1, Drained 2"
    (false, :reload) => first_ear
    (false, _) => "{now.name}: Tips 0, Par 3, Inside 3, Drained 0"
  }
}
