import ./point { at }

// It goes from 0 to 4 each way.
const four = Bounds { middle: at(2.0, 2.0), size: 4.0 }

test "a line leaves by the side that it crosses first, wherever it ends" {
  expect four.exit(at(3.0, 2.0), at(7.0, 6.0)) == Crossing { side: :right, part: 0.25 }
  expect four.exit(at(2.0, 1.0), at(6.0, -3.0)) == Crossing { side: :up, part: 0.25 }
  expect four.exit(at(1.0, 1.0), at(4.0, 3.0)) is none
}

test "a line that begins outside has left, unless it's on its way back" {
  expect four.exit(at(5.0, 2.0), at(7.0, 2.0)) == Crossing { side: :right, part: -0.5 }
  expect four.exit(at(5.0, 2.0), at(5.0, 9.0))?.side == :right
  expect four.exit(at(5.0, 2.0), at(5.0, 2.0))?.side == :right
  expect four.exit(at(7.0, 2.0), at(5.0, 2.0)) is none
}

test "a line is cut where it comes in and where it goes out" {
  expect four.clip(at(-2.0, 1.0), at(6.0, 1.0))
    == Piece { from: at(0.0, 1.0), to: at(4.0, 1.0), enters_by: :left, leaves_by: :right }
  expect four.clip(at(1.0, 1.0), at(2.0, 3.0))
    == Piece { from: at(1.0, 1.0), to: at(2.0, 3.0), enters_by: none, leaves_by: none }
}

test "nothing is left of a line that passes a corner, or runs along the outside" {
  expect four.clip(at(3.0, -2.0), at(6.0, 1.0)) is none
  expect four.clip(at(5.0, -1.0), at(5.0, 5.0)) is none
}
