import ./flow { settle }
import ./helpers { picture, set_up }

// The picture once the water is still, and the flaps that were open in each rush that moved any.
fn settled(sketch: Str, down: Direction = :down) -> (Text, List<List<Cell>>) {
  (course, start) = set_up(sketch, down)
  var water = copy start
  rushes = settle(edit water, course)
  (
    picture(course, water),
    rushes.filter(rush => not rush.paths.is_empty()).map(rush => rush.course.open_flaps),
  )
}

test "a flap opens at its number, and not one drop short of it" {
  expect settled("o-o-o-.\n3\nE") == ("..../E", [[0]])
  expect settled("o-o-o-.\n4\nE") == ("ooo./E", [])
}

test "a thin puddle presses on a flap anywhere along its floor" {
  expect settled("o-o-.-.\n      2\n      E") == ("..../   E", [[3]])
}

test "a flap opens from either face, but not for water that's beside it or under it" {
  expect settled("o-o2.-.", :right) == ("..oo", [[1]])
  expect settled(".-.2o-o", :left) == ("oo..", [[2]])
  expect settled("o-o2.-.", :down) == ("oo..", [])
  expect settled(".\n1\no") == ("./o", [])
}

test "two puddles don't add up until there's water over the ledge between them" {
  expect settled("""
    .-.-.
    |   |
    o   o
    2
    E
    """)
    == (".../o o/E", [])
  expect settled("""
    .-o-.
    |   |
    o   o
    3
    E
    """)
    == (".../. o/E", [[10]])
}

test "water on the other side of a flap is another puddle" {
  (course, water) = set_up("o-o9o")
  expect weight_at(water, course, 0) == 2 and weight_at(water, course, 2) == 1
}

test "water runs on from one flap to the next, and each shuts behind it" {
  expect settled("""
    o-o-o
    3
    .-.-.
        2
        E
    """)
    == (".../.../  E", [[0], [12]])
}

test "what doesn't fit under a flap is left behind, and is too little to open it again" {
  expect settled("""
    o-o-o
    3
    .-.
      2
      E
    """).0
    == "..o/../ E"
}
