import random
import ./helpers { after, any_sketch, best_tips, can_win_within }

const two_puddles = """
  o-.-.2E
  |
  .-o
  """

test "the puddles have to be gathered before the flap will open" {
  expect best_tips(after(two_puddles, [])) == [:left, :left, :left]
}

test "draining some too early strands the rest" {
  sketch = """
    o-o-.-.2E
    |
    .-o
    """
  expect best_tips(after(sketch, [])) is not none
  stranded = after(sketch, [:right])
  expect stranded.water.drained == 2 and best_tips(stranded) is none
}

test "a game that's won needs no more tips, and one that's lost has no way" {
  expect best_tips(after("o\n|\n.-E", [:right, :left])) == []
  expect best_tips(after("o\n|\n.-*-E", [:right, :left])) is none
}

fn agrees_with_plain_search(sketch: Str, so_far: [Tip]) -> Bool {
  start = after(sketch, so_far)
  tips = best_tips(start) else return not can_win_within(start, 7)
  after(sketch, so_far + tips).status() == :dry
    and (tips.is_empty() or not can_win_within(start, tips.size - 1))
}

test "the answer wins, and nothing shorter does" (numbers: [u8; 25], so_far: [Tip; 2]) {
  for is_ticklish in [false, true] {
    sketch = any_sketch(numbers, 3, is_ticklish: is_ticklish)
    expect agrees_with_plain_search(sketch, []) and agrees_with_plain_search(sketch, so_far)
  }
}

test "a position that one way reaches with a splash can still be reached without one" {
  sketch = """
    < o1*
    | 1 |
    .-v-.-E
    |   |
    >-o3.
    """
  expect best_tips(after(sketch, [])) is not none and agrees_with_plain_search(sketch, [])
}

// Most generated ears can't be won with or without their spots, so this looks for the others.
test "the answer goes round a ticklish spot, or is none if there's no way round" {
  set_time_limit(120s)
  var rng = random.new(1), detours = 0, dead_ends = 0
  for _ in 0..3000 {
    sketch = any_sketch(List.filled_by(25, _ => u8(rng.below(256))), 3, is_ticklish: true)
    if not sketch.has('*') { continue }
    direct = best_tips(after(sketch.replace("*", "."), [])) else continue
    expect agrees_with_plain_search(sketch, [])
    match best_tips(after(sketch, [])) {
      some(tips) => if tips.size > direct.size { detours += 1 }
      none => dead_ends += 1
    }
  }

  expect detours >= 5 and dead_ends >= 50
}

test "an ear is too tangled just when it has more positions than the limit" {
  ear = after(".-.\n|\no-E", []).course.ear.value
  size = reachable(Game(ear), 6).size
  expect Chart.of(ear, most: size)?.par() == 1 and Chart.of(ear, most: size - 1) is none
}

fn reachable(game: Game, tips: Int) -> Set<Position> {
  var found = Set.of([game.position()])
  if tips == 0 { return found }
  for way in Tip.all {
    var next = copy game
    _ = next.tip(way)
    found.add_all(reachable(next, tips - 1))
  }

  found
}

test "if both tips are as good, the hint is to tip left" {
  expect best_tips(after("E-.-E\n  |\n  o", [])) == [:left]
}
