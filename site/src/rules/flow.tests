import ./helpers { picture, poured, set_up }

test "a drop falls to the floor, whichever way is down" {
  cross = """
      .
      |
    .-o-.
      |
      .
    """
  expect poured(cross, :down) == " ./.../ o"
  expect poured(cross, :up) == " o/.../ ."
  expect poured(cross, :left) == " ./o../ ."
  expect poured(cross, :right) == " ./..o/ ."
}

test "water on a ledge runs to the nearer edge" {
  expect poured("""
    .-.-o-.
    |     |
    .     .
    """)
    == "..../.  o"
}

test "a cup fills, and the rest overflows to the next edge" {
  expect poured("""
    o
    |
    o
    |
    o-.-.-.
      |   |
      .   .
          |
          .
          |
          .
    """)
    == "././..../ o ./   o/   o"
}

test "a stretch fills along its whole length before water stands above it" {
  expect poured("""
    o-o-o-o
    |
    .-.-.
    """)
    == "...o/ooo"
}

test "a drop that reaches the way out is drained, and counted" {
  (course, start) = set_up("""
    o-o-o-.-E
      |
      .
    """)
  var water = copy start
  expect pour(edit water, course).paths == [[0, 1, 11], [1, 2, 3, 4], [2, 3, 4]]
  expect (water.inside(), water.drained, water.total) == (1, 2, 3)
}

test "water at rest stays where it is" {
  (course, start) = set_up(".-o-.-o")
  var water = copy start
  expect pour(edit water, course).paths.is_empty() and water == start
}

test "a slosh packs each stretch's water into its low end, and takes it no further" {
  (course, start) = set_up(
    """
      o-.-o-. o-.
            |
            .-.
      """,
    :right,
  )
  var water = copy start
  slosh(edit water, course)
  expect picture(course, water) == "..oo.o/   .."
}

test "water finds its level in a U-bend" {
  expect poured("""
    o
    |
    o
    |
    o .
    | |
    o .
    | |
    o .
    | |
    o-.
    """)
    == "././../oo/oo/oo"
}

test "a tall enough column pushes water over the far lip of a U-bend, but never uphill" {
  expect poured("""
    o
    |
    o
    |
    o .-E
    | |
    o .
    | |
    o-o
    """)
    == "././o.E/oo/oo"
}

test "water that's pushed through a puddle comes up in the lowest place, and not the nearest" {
  expect poured("""
    o
    |
    o .
    | |
    o-o     .
    |       |
    o-o-o-o-o
    """)
    == "./o./oo  o/ooooo"
}
