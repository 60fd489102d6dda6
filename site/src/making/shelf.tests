import /site/src/rules/game { Tip }
import /site/src/rules/helpers { played }
import ./examples { cups, drawn, midway, two_cups }

const mugs = Design { ..cups, name: "Mugs" }

fn win(edit shelf: Shelf, id: Str, ways: [Tip]) {
  game = played(cups.drawing.ear(), ways)
  if game.status() != :dry { panic("those tips don't win") }
  shelf.record_win(id, game, 3)
}

const at_par: List<Tip> = [:right, :right, :left]
const over_par: List<Tip> = [:right, :left, :right, :right, :left]

test "each ear keeps its own fewest tips, even if they share a name and a drawing" {
  var shelf = Shelf()
  for id in ["a", "b", "c"] { shelf.add(id, cups) }
  for ways in [over_par, at_par, over_par] { win(edit shelf, "a", ways) }
  win(edit shelf, "b", over_par)
  expect shelf.ears.values().map(ear => ear.best(3).tips) == [3, 5, none]
}

test "a best holds through a renaming, hides while the drawing is changed, and then comes back" {
  var shelf = Shelf()
  shelf.add("a", cups)
  win(edit shelf, "a", over_par)
  shelf.redesign("a", mugs)
  expect shelf.ears["a"].best(3).tips == 5

  // This win was in the old drawing.
  shelf.redesign("a", Design { ..mugs, drawing: drawn(midway) })
  win(edit shelf, "a", at_par)
  expect shelf.ears["a"].best(3).tips is none
  shelf.redesign("a", mugs)
  expect shelf.ears["a"].best(3).tips == 5
}

test "a design is added once, going by both its name and its drawing" {
  var shelf = Shelf()
  expect shelf.add_once("a", cups) == "a" and shelf.add_once("b", cups) == "a"
  expect shelf.add_once("c", Design { ..cups, name: "cups" }) == "c"
  expect shelf.add_once("d", Design { ..cups, drawing: two_cups(2) }) == "d"
}

test "deleting keeps the others in order, and nothing brings the ear back" {
  var shelf = Shelf()
  for id in ["c", "b", "a"] { shelf.add(id, cups) }
  shelf.remove("c")
  shelf.redesign("c", mugs)
  win(edit shelf, "c", at_par)
  expect shelf.ears.keys() == ["b", "a"]
  expect json.decode<Shelf>(json.encode(shelf)).ears.keys() == ["b", "a"]
}
