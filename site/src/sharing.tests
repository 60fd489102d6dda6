import test_tabs { BrowserTab, css, wait }
import ./helpers {
  choose_mine, delete_mine, edit_mine, link_to, my_cards, open_ear, open_game, open_list, open_with,
  open_workshop, saved_designs, score, store_bests, tip, title, use_tool, verdict,
}
import ./levels { levels }
import ./making/examples { copy_of, cups, dead_end, drawn, square, stuck }

with test_tabs

const odd_name = "Zoë's <b>ear</b> & #1 100%"

fn turned_earful() -> Design {
  var drawing = copy_of("An Earful")
  drawing.set_fill(square(3, 1), :ridge(:left))
  Design { name: odd_name, drawing }
}

// The copied link, without the site's name.
fn copied_link(tab: BrowserTab) -> Text {
  link = tab.copied() else panic("nothing was copied")
  expect link.starts_with("http")
  "/" + (link.cut_text("://").1?.cut('/').1 else panic("it has no path"))
}

fn toasts_in(tab: BrowserTab) -> Text {
  wait(100ms)
  tab.texts(css(".toast")).join(" ")
}

test "a link starts its ear in another browser, with its name and no score, and adds it once" {
  set_time_limit(120s)
  maker = open_workshop(Design { ..turned_earful(), name: "Copy" })
  maker.type("Name", odd_name)
  expect verdict(maker) == "Par 12"
  maker.click("Copy link")
  link = copied_link(maker)
  expect toasts_in(maker).starts_with("The link is copied.")
  maker.close()

  friend = open_game(address: link, browser: "friend")
  expect toasts_in(friend) == "" and title(friend) == odd_name
  expect score(friend) == "Tips 0, Par 12, Inside 7, Drained 0"
  expect my_cards(friend) == ["{odd_name} Par 12"] and saved_designs(friend) == [turned_earful()]

  tip(friend, "RLLLLLRRLRLR")
  friend.visit(link)
  expect toasts_in(friend) == "" and score(friend) == "Tips 0, Par 12, Inside 7, Drained 0"
  expect my_cards(friend) == ["{odd_name} Best 12, par 12"]

  // The best isn't in the link.
  open_list(friend)
  friend.click("Copy link to {odd_name}")
  expect copied_link(friend) == link
}

test "a link that's cut short, or whose ear fails, adds nothing, and with no game opens a wet ear" {
  set_time_limit(120s)
  whole = link_to(turned_earful())
  link = each(
    whole[..whole.size - 1],
    whole[..whole.size - 10],
    link_to(stuck),
    link_to(Design { name: "Loose", drawing: drawn("o-E") }),
    link_to(Design { name: "Dead End", drawing: drawn(dead_end) }),
  )
  tab = open_with([turned_earful()])
  store_bests(tab, levels[..1])
  kept = tab.stored(:local, "my-ears")

  // It's the same in a new tab, and pasted over a page that's open.
  edit_mine(tab, odd_name)
  tab.visit(link)
  for opened in [tab, open_game(address: link)] {
    expect toasts_in(opened).starts_with("This link is no good.") and title(opened) == "2. Brimful"
    expect opened.stored(:local, "my-ears") == kept
  }
}

test "a bad link doesn't cost the game that's in play, and a good one replaces it" {
  set_time_limit(120s)
  whole = link_to(cups)
  link = each(whole[..whole.size - 1], link_to(stuck))
  tab = open_ear("Brimful")
  tip(tab, "RL")
  tab.visit(link)
  for opened in [tab, open_game(address: link)] {
    expect toasts_in(opened).starts_with("This link is no good.") and title(opened) == "2. Brimful"
    expect score(opened) == "Tips 2, Par 4, Inside 2, Drained 3" and opened.is_enabled("Undo")
  }

  tab.visit(whole)
  wait(100ms)
  tab.reload()
  expect toasts_in(tab) == "" and title(tab) == "Cups"
  expect score(tab) == "Tips 0, Par 3, Inside 3, Drained 0"
}

test "a link that's opened while a made ear's game is being checked wins only if it's good" {
  set_time_limit(120s)
  (link, name, tips) = each(
    ("/#ear=", "Cups", "Tips 1,"),
    (link_to(stuck), "Cups", "Tips 1,"),
    (link_to(turned_earful()), odd_name, "Tips 0,"),
  )
  first = open_with([cups])
  choose_mine(first, "Cups")
  first.press("right")
  first.close()
  tab = open_game(address: link)
  wait(100ms)
  expect title(tab) == name and score(tab).starts_with(tips) and tab.is_enabled("Tip left")
}

test "a bad link leads from the workshop back to the game, unless its ear has been redrawn" {
  set_time_limit(120s)
  is_redrawn = each(false, true)
  tab = open_with([cups])
  choose_mine(tab, "Cups")
  tab.press("right")
  tab.click("Back to drawing")
  if is_redrawn { use_tool(tab, "Canal", 0.0, 1.0) }
  tab.visit("/#ear=")
  expect toasts_in(tab).starts_with("This link is no good.")
  expect title(tab) == (if is_redrawn { "1. A Little Slosh" } else { "Cups" })
  expect score(tab).starts_with(if is_redrawn { "Tips 0," } else { "Tips 1," })
}

test "an ear that doesn't pass can't be shared" {
  tab = open_with([stuck])
  open_list(tab)
  expect tab.is_disabled("Copy link to Stuck")
  tab.click("Edit Stuck")
  expect verdict(tab).contains("can't be dried") and tab.is_disabled("Copy link")
}

test "a reload doesn't bring back a linked ear that has been deleted" {
  tab = open_game(address: link_to(cups))
  expect toasts_in(tab) == "" and title(tab) == "Cups" and tab.address() == "/"
  delete_mine(tab, "Cups")
  tab.reload()
  expect my_cards(tab) == []
}

test "two tabs that open one link at once add its ear once" {
  link = link_to(cups)
  tabs = [open_game(address: link), open_game(address: link)]
  wait(100ms)
  expect tabs.map(title) == ["Cups", "Cups"] and saved_designs(tabs[0]).size == 1
}

test "a link's ear can be played even if there's no room to keep it" {
  tab = open_game()
  tab.set_storage_full(true)
  tab.visit(link_to(cups))
  wait(100ms)
  expect title(tab) == "Cups" and tab.screen().contains("save")
}

test "an address that isn't an ear's opens the game as it did" {
  tab = open_game(address: "/#top")
  expect toasts_in(tab) == "" and title(tab) == "1. A Little Slosh"
}
