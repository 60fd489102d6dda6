test "a sketch gives each cell its tile, and each passage to the cells on both sides" {
  ear = Ear.from_sketch("""
    o-o-<
        |
    *-.-.2E
    """)
  expect ear.cells() == [0, 1, 2, 10, 11, 12, 13]
  expect ear.cells().filter(cell => ear.starts_wet[cell]) == [0, 1] and ear.drop_count() == 2
  expect ear.tile(2) == :ridge(:left) and ear.tile(10) == :spot and ear.tile(13) == :way_out
  expect ear.side(12, :right) == :flap(2) and ear.side(13, :left) == :flap(2)
  expect ear.beyond(2, :down) == 12 and ear.beyond(12, :up) == 2
  expect ear.beyond(1, :down) is none and ear.beyond(12, :right) is none
}

test "a sketch that makes no sense is refused, with the place of the mistake" {
  expect Ear.from_sketch("o-?") fails BadSketch { line: 0, character: 2 }
  expect Ear.from_sketch("o|.") fails BadSketch { line: 0, character: 1 }
  expect Ear.from_sketch("o0.") fails BadSketch { line: 0, character: 1 }
  expect Ear.from_sketch("o .\n -") fails BadSketch { line: 1, character: 1 }
  expect Ear.from_sketch("o\n|") fails BadSketch { line: 2, character: 0 }
  expect Ear.from_sketch(".-".repeat(10) + ".") fails BadSketch { line: 0, character: 19 }
}
