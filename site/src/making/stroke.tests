import ./examples { square }

// All that a stroke through these places comes to.
fn touches(tool: Tool, places: [Point]) -> List<Touch> {
  var stroke = Stroke(places[0]), made = List<Touch>()
  var cursor = stroke.square
  for place in places[1..] {
    made.append(stroke.move_to(place, tool, cursor))
    if made.last() is some(:drag(from, way)) { cursor = next_square(from, way) else from }
  }

  if stroke.lift(places[places.size - 1], tool) is some(last) { made.push(last) }
  made
}

test "with any tool, a stroke that stays in its square is a tap near the side where it's lifted" {
  for tool in Tool.all {
    expect touches(tool, [at(1.0, 1.4), at(1.4, 1.0)]) == [:tap(square(0, 0), :right)]
  }
}

test "a tool that travels is dragged through every square, and the others by the first side" {
  places = [at(1.0, 1.0), at(3.0, 1.0), at(3.0, 2.0)]
  expect touches(:canal, places)
    == [:drag(square(0, 0), :right), :drag(square(1, 0), :right), :drag(square(2, 0), :down)]
  expect touches(:wall, places) == [:drag(square(0, 0), :right)]
}

test "going off the board and coming back are each a drag outward, with nothing in between" {
  places = [at(1.0, 1.0), at(0.0, 1.0), at(0.0, 3.0), at(1.0, 3.0)]
  expect touches(:canal, places) == [:drag(square(0, 0), :left), :drag(square(0, 2), :left)]
}
