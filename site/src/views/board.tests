import random
import test_tabs { BrowserTab, css, open_blank_tab }
import /site/src/helpers {
  board, edit_mine, make_an_ear, message, my_cards, open_game, open_workshop, saved_designs, tip,
  use_tool, verdict,
}
import /site/src/making/design { Design }
import /site/src/making/drawing { Gate }
import /site/src/making/examples { cups, drawn, square, two_cups }
import /site/src/making/tools { Tool }
import /site/src/rules/grid { clockwise }
import /site/src/shapes/point { toward }

with test_tabs

fn drawing_in(tab: BrowserTab) -> Drawing { saved_designs(tab)[0].drawing }

// Drags the mouse through these cells, in one move each.
fn drag(tab: BrowserTab, cells: [(Int, Int)]) {
  drag_through(tab, cells.map(((x, y)) => at(F64(x + 1), F64(y + 1))))
}

fn drag_through(tab: BrowserTab, places: [Point]) {
  for i, place in places {
    tab.point_at(board, place.x, place.y)
    if i == 0 { tab.pointer_down() }
  }

  tab.pointer_up()
}

test "an ear that's drawn with a mouse is checked, kept unfinished, mended and won" {
  set_time_limit(120s)
  tab = open_game()
  make_an_ear(tab)
  expect verdict(tab) == "There's no water. An ear needs 1 to 20 drops."
  drag(tab, [(0, 1), (0, 0), (2, 0)])
  drag(tab, [(1, 0), (1, 1), (2, 1)])
  for x in [0.0, 1.0, 2.0] { use_tool(tab, "Drop", x, 1.0) }
  expect verdict(tab) == "There's no way out for the water."
  tab.click("Flap")
  tab.type("Drops to open it", "3")
  use_tool(tab, "Flap", 2.4, 0.0)
  expect verdict(tab) == "This ear can't be dried, however he's tipped."
  expect drawing_in(tab) == two_cups(3) and tab.is_disabled("Play")

  tab.reload()
  expect my_cards(tab) == ["My ear Unfinished"]
  edit_mine(tab, "My ear")
  tab.click("Flap")
  tab.type("Drops to open it", "1")
  use_tool(tab, "Flap", 2.6, 0.0)
  expect verdict(tab) == "Par 3"
  tab.click("Play")
  tip(tab, "RRL")
  expect message(tab) == "Ahh, he can hear! Dry in 3 tips, the fewest possible."
  expect tab.count(css(".message .earned")) == 3

  tab.click("Back to drawing")
  tab.click("Undo")
  expect drawing_in(tab) == two_cups(3)
}

test "the same ear can be drawn by touch at 360 by 640, with no scrolling" {
  set_time_limit(120s)
  tab = open_blank_tab()
  tab.add_touch_screen()
  tab.set_frame_rate(4)
  tab.resize(360, 640)
  tab.visit("/")
  tab.tap("Ears")
  tab.tap("Make an ear")
  for path in [[(1.0, 2.0), (1.0, 1.0), (3.0, 1.0)], [(2.0, 1.0), (2.0, 2.0), (3.0, 2.0)]] {
    tab.finger_down(board, path[0].0, path[0].1)
    for (x, y) in path[1..] { tab.finger_move(board, x, y) }
    tab.finger_up()
  }

  tab.tap("Drop")
  for x in [1.0, 2.0, 3.0] {
    tab.finger_down(board, x, 2.0)
    tab.finger_up()
  }

  tab.tap("Flap")
  tab.type("Drops to open it", "1")
  tab.finger_down(board, 3.0, 1.0)
  tab.finger_move(board, 4.0, 1.0)
  tab.finger_up()
  expect drawing_in(tab) == two_cups(1) and verdict(tab) == "Par 3"
  for box in tab.bounding_boxes(css("button, input, select, .board, .verdict")) {
    expect box.y >= 0.0 and box.y + box.height <= 640.0
  }
}

test "a whole drag is one change, and a quick one leaves no gaps" {
  tab = open_game()
  make_an_ear(tab)
  drag(tab, [(0, 0), (6, 0)])
  drag(tab, [(6, 0), (6, 1), (5, 1)])
  expect drawing_in(tab) == drawn(".-.-.-.-.-.-.\n            |\n          .-.")
  tab.click("Undo")
  expect drawing_in(tab) == drawn(".-.-.-.-.-.-.")
  tab.click("Undo")
  expect drawing_in(tab) == Drawing() and tab.is_disabled("Undo")
}

test "a drag with Drop digs and adds no drop, and Way out ignores a drag that leaves by a passage" {
  tab = open_workshop(cups)
  tab.click("Drop")
  drag(tab, [(2, 1), (4, 1)])
  expect drawing_in(tab) == drawn(".-.-.1E\n| |\no o-o-.-.") and verdict(tab) == "Par 5"
  tab.click("Undo")
  expect drawing_in(tab) == cups.drawing

  tab.click("Way out")
  drag(tab, [(0, 0), (1, 0), (1, -1)])
  expect drawing_in(tab) == cups.drawing and tab.is_disabled("Undo")
}

test "a second finger, or a touch that's interrupted, draws nothing" {
  tab = open_game()
  make_an_ear(tab)
  tab.finger_down(board, 1.0, 1.0)
  tab.cancel_touch()
  expect drawing_in(tab) == Drawing()

  tab.finger_down(board, 1.0, 1.0)
  tab.finger_down(board, 5.0, 5.0, finger: 2)
  tab.finger_move(board, 6.0, 5.0, finger: 2)
  tab.finger_up(finger: 2)
  tab.finger_move(board, 2.0, 1.0)
  tab.finger_up()
  expect drawing_in(tab) == drawn(".-.")
}

test "a drag off the board isn't a tap, by mouse or by finger" {
  set_time_limit(120s)
  tab = open_workshop(cups)
  for tool in ["Canal", "Spot"] {
    tab.click(tool)
    drag(tab, [(0, 1), (-1, 1)])
    tab.finger_down(board, 1.0, 2.0)
    tab.finger_move(board, 0.25, 2.0)
    tab.finger_up()
    expect drawing_in(tab) == two_cups(1) and tab.is_disabled("Undo")
  }
}

// The drawing as it is, before Undo takes back any change.
fn taken_back(tab: BrowserTab) -> Drawing {
  drawing = drawing_in(tab)
  if tab.is_enabled("Undo") { tab.click("Undo") }
  drawing
}

test "with any tool and at any edge, a drag off the board does what Shift and that arrow do" {
  set_time_limit(120s)
  way = Direction.all[each(0..4)]
  edge = square(3 + 3 * way.dx, 3 + 3 * way.dy)
  var start = Drawing()
  start.set_fill(edge, :drop)
  start.set_side(edge, way, :flap(5))
  tab = open_workshop(Design { name: "Mine", drawing: start })

  // Each place is so far out from the square's middle, and so far along the edge.
  paths: List<List<(F64, F64)>> = [
    [(0.7, 0.0)],
    [(1.0, 0.8)],
    [(0.75, 0.0), (0.75, -2.0)],
    [(1.0, 0.0), (0.0, 0.1)],
  ]
  for tool in Tool.all {
    tab.click(tool.label)
    by_mouse = paths.map(path => {
      drag_through(tab, ([(0.0, 0.0)] + path).map(((out, along)) => {
        center_of(edge) + toward(way) * out + toward(clockwise(way)) * along
      }))

      taken_back(tab).code()
    })

    tab.press_in(css("#board"), "shift+{way.name}")
    expect by_mouse == List.filled(paths.size, taken_back(tab).code())
  }
}

test "a drag that bends, or comes back, walls the side that it left by" {
  tab = open_workshop(cups)
  tab.click("Wall")
  for end in [(1, 2), (0, 0)] {
    drag(tab, [(0, 0), (1, 0), end])
    expect taken_back(tab) == drawn(". .-.1E\n| |\no o-o")
  }
}

// Creeps along the path, until it's in another square.
fn side_first_crossed(path: [Point]) -> Direction? {
  middle = at(path[0].x.round(), path[0].y.round())
  for i in 1..path.size {
    for step in 1..=2000 {
      offset = path[i - 1].part_way_to(path[i], F64(step) / 2000.0) - middle
      if offset.x.abs() > 0.5 {
        return if offset.x > 0.0 { :right } else { :left }
      }

      if offset.y.abs() > 0.5 {
        return if offset.y > 0.0 { :down } else { :up }
      }
    }
  }

  none
}

test "Wall, Flap and Way out set just the side that a drag first crosses, wherever it goes on to" {
  set_time_limit(120s)
  tools: List<(Text, Gate)> = [("Wall", :wall), ("Flap", :flap(2)), ("Way out", :open)]
  (tool, gate) = tools[each(0..tools.size)]
  cell = square(each(0, 3), 3)
  var start = Drawing(), rng = random.new(u64(cell + tool.size))
  start.set_fill(cell, :drop)
  for way in Direction.all { start.set_side(cell, way, :flap(5)) }
  tab = open_workshop(Design { name: "Mine", drawing: start })
  tab.click(tool)

  // Two places are in the square, and the rest may be anywhere near it, or off the board.
  for _ in 0..12 {
    var path = List<Point>()
    for reach in [0.8, 0.8, 4.0, 4.0] {
      path.push(center_of(cell) + at(rng.float() - 0.5, rng.float() - 0.5) * reach)
    }

    var expected = copy start
    expected.set_side(cell, side_first_crossed(path) else continue, gate)
    drag_through(tab, path)
    expect taken_back(tab) == expected
  }
}

test "a drag that goes round the outside of the board draws only where it's on it" {
  (tool, before, after) = each(
    ("Canal", "o\n\n\n\n*", "o-.\n\n\n\n*-."),
    ("Flesh", ".-.-o\n\n.\n\n.-.-*", "    o\n\n.\n\n    *"),
  )
  tab = open_workshop(Design { name: "Mine", drawing: drawn(before) })
  tab.click(tool)
  drag(tab, [(1, 0), (-1, 0), (-1, 2), (1, 2)])
  expect taken_back(tab) == drawn(after) and drawing_in(tab) == drawn(before)
}

test "a press in the board's margin belongs to the nearest square" {
  tab = open_workshop(Design { name: "Mine", drawing: drawn("o") })
  use_tool(tab, "Way out", -0.7, 0.0)
  expect drawing_in(tab).ways_out() == [(square(0, 0), :left)]
  tab.click("Undo")
  tab.click("Canal")
  drag_through(tab, [at(0.1, 1.0), at(0.45, 1.0), at(2.0, 1.0)])
  expect drawing_in(tab) == drawn("o-.")
}

test "a drag within one square is a tap, and an interrupted drag sets no side" {
  tab = open_workshop(cups)
  tab.click("Wall")
  tab.finger_down(board, 1.0, 1.0)
  tab.finger_move(board, 2.0, 1.0)
  tab.cancel_touch()
  expect drawing_in(tab) == two_cups(1)
  drag_through(tab, [at(1.0, 1.4), at(1.4, 1.0)])
  expect drawing_in(tab) == drawn(". .-.1E\n| |\no o-o")
}
