import random
import test_tabs { css, open_blank_tab, wait }
import /site/src/helpers {
  choose_ear, message, open_ear, open_game, records, score, store_bests, tip, title,
}
import /site/src/rules/game { Game }
import /site/src/rules/helpers as rule_helpers { best_tips }

with test_tabs

const all_stars = most_stars * levels.size

test "a win is kept after a reload, which opens the first ear that's still wet" {
  tab = open_game()
  expect records(tab) == ["Par 3", "Par 4", "0 of {all_stars} stars"]
  tip(tab, "LRRRL")
  tab.reload()
  expect title(tab) == "2. Brimful" and score(tab) == "Tips 0, Par 4, Inside 5, Drained 0"
  expect records(tab) == ["Best 5, par 3", "Par 4", "2 of {all_stars} stars"]
  tab.click("Ears")
  expect tab.count(css(".ear-list .earned")) == 2 and tab.count(css("li:first-child .earned")) == 2
}

test "a better win replaces the record, and a worse one doesn't" {
  set_time_limit(120s)
  tab = open_game()
  for ways in ["LRRRL", "RRL", "LRRRL"] {
    tip(tab, ways)
    tab.click("Restart")
  }

  expect records(tab) == ["Best 3, par 3", "Par 4", "3 of {all_stars} stars"]
}

test "a game that's lost, stranded or unfinished earns nothing" {
  set_time_limit(120s)
  (name, ways, words) = each(
    ("Don't Laugh", "R", "Hee hee"),
    ("Wait for Me", "LLL", "Stranded!"),
    ("Brimful", "RLR", "Water"),
  )
  tab = open_ear(name)
  tip(tab, ways)
  expect message(tab).starts_with(words) and tab.stored(:local, "progress") is none
  expect records(tab) == ["Par 3", "Par 4", "0 of {all_stars} stars"]
}

test "Enter goes on to the next ear, where the keys still work and there's nothing to undo" {
  tab = open_game()
  tip(tab, "RRL")
  tab.press("enter")
  expect title(tab) == "2. Brimful" and tab.is_disabled("Undo")
  tab.press("right")
  expect score(tab) == "Tips 1, Par 4, Inside 5, Drained 0"
}

test "changing ears while the water runs credits the win to the ear that was won" {
  tab = open_game()
  for way in ["right", "right", "left"] { tab.press(way) }
  choose_ear(tab, "Brimful")
  wait(3s)
  expect score(tab) == "Tips 0, Par 4, Inside 5, Drained 0" and not tab.is_visible("Next ear")
  expect records(tab) == ["Best 3, par 3", "Par 4", "3 of {all_stars} stars"]
}

test "looking at the list, or choosing the ear that's in play, doesn't disturb the game" {
  tab = open_game()
  tip(tab, "R")
  tab.click("Ears")
  tab.press("right")
  tab.press("escape")
  choose_ear(tab, "A Little Slosh")
  expect score(tab) == "Tips 1, Par 3, Inside 2, Drained 1"
}

test "saved progress that can't be read is a fresh start" {
  tab = open_blank_tab()
  tab.store(:local, "progress", "[oops")
  tab.visit("/")
  expect title(tab) == "1. A Little Slosh"
}

test "a saved best that's below par is no best, and a real win replaces it" {
  set_time_limit(120s)
  tab = open_game()
  store_bests(tab, levels[..1], over_par: each(-1, -7))
  tab.reload()
  expect title(tab) == "1. A Little Slosh" and records(tab) == ["Par 3", "Par 4", "0 of 54 stars"]
  tip(tab, "RRL")
  for _ in 0..2 {
    expect records(tab) == ["Best 3, par 3", "Par 4", "3 of 54 stars"]
    tab.reload()
  }
}

test "after the last ear comes the first that was skipped, until there are none" {
  set_time_limit(120s)
  tab = open_ear("The Labyrinth")
  tip(tab, "LLLRRLRLLRRLRRRRLLR")
  expect score(tab) == "Tips 19, Par 19, Inside 0, Drained 11"
  tab.click("Next ear")
  expect title(tab) == "1. A Little Slosh"
}

test "drying the last wet ear ends the game with a count of the stars" {
  set_time_limit(120s)
  tab = open_game()
  store_bests(tab, levels[..levels.size - 1], over_par: 2)
  tab.reload()
  tip(tab, "LLLRRLRLLRRLRRRRLLR")
  expect message(tab).ends_with("That's every ear, with 37 of 54 stars.")
  expect not tab.is_visible("Next ear")
}

test "the count of the stars also comes when the last wet ear is one that was skipped" {
  tab = open_game()
  store_bests(tab, levels[1..], over_par: 2)
  tab.reload()
  tip(tab, "RRL")
  expect message(tab).ends_with("That's every ear, with 37 of 54 stars.")
}

test "a win on any ear says that it's every ear just when none is left wet" {
  set_time_limit(120s)
  (number, left_wet) = (each(0, 8, 17), each(0, 1))
  var rng = random.new(u64(number)), others = levels[..number] + levels[number + 1..]
  rng.shuffle(edit others)
  tab = open_game()
  store_bests(tab, others[left_wet..], over_par: 5)
  tab.reload()
  choose_ear(tab, levels[number].name)
  ways = best_tips(Game(levels[number].ear())) else panic("the level can't be won")
  tip(tab, ways.map(way => if way == :left { "L" } else { "R" }).join(""))

  // This ear has three stars, and the other 17 have one each.
  ending = if left_wet == 0 { " That's every ear, with 20 of 54 stars." } else { "" }
  expect message(tab) == "Ahh, he can hear! Dry in {ways.size} tips, the fewest possible.{ending}"
}

test "two tabs that win different ears keep both records" {
  set_time_limit(120s)
  first = open_game()
  second = open_ear("Brimful")
  tip(first, "RRL")
  tip(second, "RLRR")
  expect records(first) == ["Best 3, par 3", "Best 4, par 4", "6 of {all_stars} stars"]
}
