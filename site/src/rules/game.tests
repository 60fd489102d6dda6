import ./helpers { after, any_sketch, picture }

const hook = """
  .-.-E
  |
  .-o-o
  """

test "tipping to the left puts the ear's left side at the bottom" {
  game = after(hook, [:left])
  expect game.course.down == :left and game.tips == 1
  expect picture(game.course, game.water) == "o.E/o.."
  expect after(hook, [:right]).course.down == :right
}

test "the game is won when the last drop is out, and later tips do nothing" {
  expect after(hook, [:left]).status() == :playing
  won = after(hook, [:left, :left])
  expect won.status() == :dry and won.water.drained == 2
  expect after(hook, [:left, :left, :right]) == won
}

test "a drop that passes the ticklish spot loses the game, even if it's the last one out" {
  game = after("o\n|\n.-*-E", [:right, :left])
  expect game.water.inside() == 0 and game.status() == :tickled
}

test "water that lies in the ticklish spot's stretch wets it" {
  expect after(".-o\n|\n.\n|\n*", [:left]).status() == :tickled
}

test "the spot is wet even if a flap then drains the stretch" {
  expect after("E1o\n  |\n  .\n  |\n  *", [:left]).status() == :tickled
}

test "water that falls past the mouth of the spot's stretch doesn't wet it" {
  expect after(".-.-o\n  |\n  *", [:left]).status() == :playing
}

test "in any ear, water only runs downhill and ends up still" (numbers: [u8; 81], tips: [Tip; 6]) {
  var game = after(any_sketch(numbers, 5), [])
  for way in tips {
    for rush in game.tip(way) {
      for path in rush.paths {
        falls =
          grid.depth(course.end(path), game.course.down) - grid.depth(path[0], game.course.down)
        expect falls > 0 or game.course.is_way_out(course.end(path))
      }
    }

    expect not hangs_in_the_air(game)
  }
}

// Whether any water lies over an opening to a stretch that has room.
fn hangs_in_the_air(game: Game) -> Bool {
  game.course.ear.cells().any(cell => {
    below = game.course.ear.beyond(cell, game.course.down) else return false
    is_awash(game.water, game.course, cell)
      and game.course.stretch(below).any(other => not game.water.has(other))
  })
}

test "in any ear, a tip leaves no flap under enough water to open it, with room below" (
  numbers: [u8; 81],
  tips: [Tip; 6],
) {
  var game = after(any_sketch(numbers, 5), [])
  for way in tips {
    _ = game.tip(way)
    for cell in game.course.ear.cells() {
      :flap(needs) = game.course.ear.side(cell, game.course.down) else continue
      below = grid.neighbor(cell, game.course.down) else panic("a flap has two sides")
      is_full = game.course.stretch(below).all(other => game.water.has(other))
      expect is_full or puddle.weight_at(game.water, game.course, cell) < needs
    }
  }
}

test "in any ear, a flap waits for still water, and lets through all that can reach it" (
  numbers: [u8; 81],
  tips: [Tip; 6],
) {
  var game = after(any_sketch(numbers, 5), [])
  for way in tips {
    for rush in game.tip(way).filter(rush => not rush.course.open_flaps.is_empty()) {
      var before = copy rush.before, left_over = copy rush.after
      expect flow.pour(edit before, game.course).paths.is_empty()
      expect flow.pour(edit left_over, rush.course).paths.is_empty()
    }
  }
}

// The rushes don't record this slide. Water that's been poured never shares a stretch with a way
// out.
test "in any ear, water stays in its own stretch while the head turns" (
  numbers: [u8; 81],
  tips: [Tip; 3],
  way: Tip,
) {
  before = after(any_sketch(numbers, 5), tips)
  var game = copy before
  if game.tip(way).first() is some(rush) {
    for cell in before.course.ear.cells() {
      stretch = before.course.stretch(cell)
      expect rush.before.count_in(stretch) == before.water.count_in(stretch)
    }
  }
}
