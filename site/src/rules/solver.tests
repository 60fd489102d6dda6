import ./helpers { after, any_sketch }

const two_puddles = """
  o-.-.2E
  |
  .-o
  """

test "the puddles have to be gathered before the flap will open" {
  expect best_tips(after(two_puddles, [])) == [:left, :left, :left]
}

test "draining some too early strands the rest" {
  sketch = """
    o-o-.-.2E
    |
    .-o
    """
  expect best_tips(after(sketch, [])) is not none
  stranded = after(sketch, [:right])
  expect stranded.water.drained == 2 and best_tips(stranded) is none
}

test "a game that's won needs no more tips, and one that's lost has no way" {
  expect best_tips(after("o\n|\n.-E", [:right, :left])) == []
  expect best_tips(after("o\n|\n.-*-E", [:right, :left])) is none
}

// Tries every sequence of tips, with no memory of where it has been.
fn can_win_within(game: Game, tips: Int) -> Bool {
  if game.status() != :playing or tips == 0 { return game.status() == :dry }
  Tip.all.any(way => {
    var next = copy game
    _ = next.tip(way)
    can_win_within(next, tips - 1)
  })
}

test "the answer wins, and nothing shorter does" (numbers: [u8; 25]) {
  sketch = any_sketch(numbers, 3)
  if best_tips(after(sketch, [])) is some(tips) {
    expect after(sketch, tips).status() == :dry
    expect tips.is_empty() or not can_win_within(after(sketch, []), tips.size - 1)
  } else {
    expect not can_win_within(after(sketch, []), 5)
  }
}
