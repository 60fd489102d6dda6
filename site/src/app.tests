import random
import test_tabs { css, role, wait }
import ./helpers { message, open_ear, open_game, score, tip }
import ./levels { levels }
import ./rules/game { Game, Tip }
import ./shapes/pool { stretches }
import ./views/sight { described_down, look }

with test_tabs

test "the score counts the tips, and the drops inside and out" {
  tab = open_game()
  expect tab.texts(css("header h2")) == ["1. A Little Slosh"]
  expect score(tab) == "Tips 0, Par 3, Inside 3, Drained 0"

  // Of the two drops on the left, one is caught in a cup, and the other overflows to the way out.
  tip(tab, "R")
  expect score(tab) == "Tips 1, Par 3, Inside 2, Drained 1"
  tip(tab, "RL")
  expect score(tab) == "Tips 3, Par 3, Inside 0, Drained 3"
  expect tab.is_disabled("Tip left") and tab.is_disabled("Tip right")
}

test "a drop isn't counted as drained until it's seen to leave" {
  tab = open_game()
  tip(tab, "RR")
  tab.click("Tip left")
  expect score(tab) == "Tips 3, Par 3, Inside 2, Drained 1"
}

test "Undo takes back a tip and its drops, even while they're running" {
  set_time_limit(120s)
  tab = open_game()
  expect tab.is_disabled("Undo")
  tip(tab, "RR")
  tab.click("Tip left")
  wait(each(250ms, 3s))
  tab.click("Undo")
  wait(2s)
  expect score(tab) == "Tips 2, Par 3, Inside 2, Drained 1"
  tip(tab, "L")
  expect score(tab) == "Tips 3, Par 3, Inside 0, Drained 3"
}

test "a tip that's made after the winning one isn't counted, and needs no undoing" {
  tab = open_game()
  tip(tab, "RRLL")
  expect score(tab) == "Tips 3, Par 3, Inside 0, Drained 3"
  tab.click("Undo")
  expect score(tab) == "Tips 2, Par 3, Inside 2, Drained 1"
}

test "Restart puts every drop back, and can be undone" {
  tab = open_game()
  tip(tab, "RRL")
  tab.click("Restart")
  expect score(tab) == "Tips 0, Par 3, Inside 3, Drained 0" and tab.is_disabled("Restart")
  tab.press("r")
  tab.click("Undo")
  expect score(tab) == "Tips 3, Par 3, Inside 0, Drained 3" and tab.is_visible("Next ear")
}

test "a win says how it compares with par" {
  tab = open_game()
  tip(tab, "RRL")
  expect message(tab) == "Ahh, he can hear! Dry in 3 tips, the fewest possible."
  expect tab.is_visible(role(:img, "3 of 3 stars"))

  tab.click("Restart")
  tip(tab, "LRRRL")
  expect message(tab) == "Ahh, he can hear! Dry in 5 tips. It can be done in 3."
  expect tab.is_visible(role(:img, "2 of 3 stars"))
}

test "following the hints wins at par, and each hint lasts for one tip" {
  tab = open_game()
  for (way, left) in [("right", "3 tips"), ("right", "2 tips"), ("left", "1 tip")] {
    expect tab.count(css(".hinted")) == 0
    tab.click("Hint")
    expect message(tab) == "Try tipping {way} From here it can be done in {left}."
    expect tab.texts(css(".hinted")) == ["Tip {way}"]
    tab.click(css(".hinted"))
    wait(3s)
  }

  expect score(tab) == "Tips 3, Par 3, Inside 0, Drained 3" and tab.is_disabled("Hint")
}

test "a hint that's asked for while the water runs is about where it ends up" {
  tab = open_game()
  tip(tab, "R")
  tab.click("Tip right")
  tab.click("Hint")
  expect tab.count(css(".hinted")) == 0
  wait(3s)
  expect tab.texts(css(".hinted")) == ["Tip left"]
}

test "the keys tip, undo, hint and restart, and a held arrow tips only once" {
  tab = open_game()
  tab.key_down("right")
  tab.key_repeat("right")
  tab.key_up("right")
  for key in ["right", "right", "z"] { tab.press(key) }
  tab.press("h")
  expect tab.texts(css(".hinted")) == ["Tip left"]
  tab.press("left")
  wait(3s)
  expect score(tab) == "Tips 3, Par 3, Inside 0, Drained 3"
  tab.press("r")
  expect score(tab) == "Tips 0, Par 3, Inside 3, Drained 0"
}

test "draining too early strands the rest, and the way back goes to before the mistake" {
  tab = open_ear("Wait for Me")
  tip(tab, "LLL")
  expect score(tab) == "Tips 3, Par 5, Inside 1, Drained 4"
  expect message(tab) == "Stranded! There's no way to get every drop out from here."
  tip(tab, "RR")
  tab.click("Undo the mistake")
  expect score(tab) == "Tips 2, Par 5, Inside 5, Drained 0"
  expect message(tab).starts_with("Flaps spring shut again.")
}

test "a splash on the feather ends the game until it's undone" {
  tab = open_ear("Don't Laugh")
  tip(tab, "R")
  expect message(tab)
    == "Hee hee, that tickles! Water touched the feather, and he can't keep still."
  expect tab.is_disabled("Tip left") and tab.is_focused("Undo the mistake")
  tab.press("left")
  tab.press("enter")
  expect score(tab) == "Tips 0, Par 5, Inside 3, Drained 0" and tab.is_enabled("Tip left")
}

test "turning the sound off is remembered" {
  tab = open_game()
  expect tab.attribute("Sound", "aria-pressed") == "true"
  tab.click("Sound")
  tab.reload()
  expect tab.attribute("Sound", "aria-pressed") == "false"
}

test "the page fits a small phone either way up, with its longest words showing" {
  set_time_limit(120s)
  (width, height) = each((320, 568), (360, 640), (740, 360))
  tab = open_ear("Wait for Me")
  tab.resize(width, height)
  for ways in ["L", "LL"] {
    tip(tab, ways)
    expect not tab.overflows_horizontally(css("html, .tools button, .tip, .score"))
    for box in tab.bounding_boxes(css("main > button, .tools button, .message")) {
      expect box.y + box.height <= F64(height)
    }
  }
}

test "at any width from 320 pixels, all the words stay inside their buttons and cards" {
  set_time_limit(120s)
  tab = open_ear("Wait for Me")
  tip(tab, "LLL")
  for width in 320..=900 by 20 {
    for height in [360, 640] {
      tab.resize(width, height)
      expect not tab.overflows_horizontally(css("html, button, .score, .message"))
    }
  }
}

test "A, D and Ctrl+Z work too" {
  tab = open_game()
  for key in ["d", "d", "d", "ctrl+z", "a"] { tab.press(key) }
  wait(4s)
  expect score(tab) == "Tips 3, Par 3, Inside 0, Drained 3"
}

test "clicking and pressing at random never breaks the page, or loses a drop" {
  set_time_limit(120s)
  tab = open_game()
  tab.run_random_steps(40)
  tab.press("escape")

  // The workshop has no score, so a session that has wandered in there is led out, and goes on.
  while helpers.title(tab) == "Workshop" {
    helpers.choose_ear(tab, "Wait for Me")
    tab.run_random_steps(20)
    tab.press("escape")
  }

  wait(10s)
  [_, par, inside, drained] =
    tab.texts(css(".score dd")).filter_map(text => text.to_int()) else panic("no score")
  level =
    levels.first_where(level => helpers.title(tab).ends_with(level.name)) else panic("no title")
  expect par == level.par and inside + drained == level.ear().drop_count()

  // The page works Inside out from Drained, so only the picture would show a lost drop.
  down = described_down(tab) else :down
  expect look(tab, level.ear(), down, sight => (sight.drops().sum(), sight.numbered_drops()))
    == (inside, inside)
}

// The keys come at random moments, so many of them cut into water that's still running.
test "after any keys, the score and the painted water are those of a plain list of games" {
  set_time_limit(120s)
  number = each(0, 1, 4, 9, 10, 17)
  level = levels[number]
  var rng = random.new(u64(number)), games: List<Game> = [Game(level.ear())]
  tab = open_ear(level.name)
  for _ in 0..3 {
    for _ in 0..7 {
      key = ["left", "right", "left", "right", "left", "right", "z", "z", "r"][rng.below(9)]
      tab.press(key)
      follow(edit games, key)
      wait(250ms * rng.below(4))
    }

    game = games[games.size - 1]
    inside = game.water.inside()
    wait(5s)
    expect score(tab)
      == "Tips {game.tips}, Par {level.par}, Inside {inside}, Drained {game.water.drained}"

    // He straightens up once he's dry.
    course = if game.status() == :dry { games[0].course } else { game.course }
    expect look(tab, level.ear(), course.down, sight => (sight.drops(), sight.numbered_drops()))
      == (stretches(course).map(stretch => game.water.count_in(stretch)), inside)
  }
}

test "a reload after any key, in running water or not, leaves the same plain list of games" {
  set_time_limit(120s)
  number = each(3, 17)
  level = levels[number]
  var rng = random.new(u64(number)), games: List<Game> = [Game(level.ear())]
  tab = open_ear(level.name)
  for _ in 0..20 {
    key = ["left", "right", "left", "right", "left", "right", "z", "z", "r"][rng.below(9)]
    tab.press(key)
    follow(edit games, key)
    wait(250ms * rng.below(3))
    tab.reload()
    game = games[games.size - 1]
    (inside, drained) = (game.water.inside(), game.water.drained)
    expect score(tab) == "Tips {game.tips}, Par {level.par}, Inside {inside}, Drained {drained}"
    expect tab.is_enabled("Undo") == (games.size > 1)
  }
}

// The last game is the one in play, and Undo goes back through the others.
fn follow(edit games: List<Game>, key: Str) {
  var game = copy games[games.size - 1]
  if Tip.from_name(key) is some(way) and game.status() == :playing {
    _ = game.tip(way)
    games.push(game)
  } else if key == "z" and games.size > 1 {
    _ = games.pop()
  } else if key == "r" and game.tips > 0 {
    games.push(copy games[0])
  }
}
