import ./flow { pour }
import ./helpers { poured, set_up }

// Pours a column of drops onto a ridge, and returns the drops that end up on its left and right.
fn shares(drops: Int, arrow: Str) -> (Int, Int) {
  funnel = "        o\n        |\n".repeat(drops)
  (course, start) = set_up(funnel + "      .-{arrow}-.\n      |   |\n.-.-.-.   .-.-.-.")
  var water = copy start
  _ = pour(edit water, course)
  wet = course.ear.cells().filter(cell => water.has(cell))
  (wet.count(cell => grid.column(cell) < 4), wet.count(cell => grid.column(cell) > 4))
}

test "a ridge halves the water, and an odd drop follows the arrow" {
  drops = each(1..=8)
  expect shares(drops, "<") == ((drops + 1) / 2, drops / 2)
  expect shares(drops, ">") == (drops / 2, (drops + 1) / 2)
}

test "the arrow turns with the head" {
  expect poured(
    """
      .-.
        |
        ^-o
        |
      .-.
      """,
    :left,
  ) == "o./ ../.."
}

test "once one side of a ridge is full, the rest goes the other way" {
  expect poured("""
    o-o-o-o
      |
    .-<-.
    |   |
    .   .-.-.
    """)
    == "..../.../o ooo"
}

test "water that lands beside a ridge runs away from it, even to a farther edge" {
  expect poured("""
    .-<-o-.-.-.
    |         |
    .         .
    """)
    == "....../.    o"
}

test "a ridge that isn't on the floor lets water fall past it" {
  expect poured("""
    o
    |
    v-.
    |
    .
    """)
    == "./../o"
}
