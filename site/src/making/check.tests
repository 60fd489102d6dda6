import /site/src/levels { levels }
import /site/src/rules/helpers { can_win_within, played, tips_of }
import ./examples {
  any_drawing, copy_of, drawn, knotty, midway, some_puzzles, square, too_knotty, two_cups,
}

fn par_of(drawing: Drawing) -> Int? {
  if check(drawing) is :passes(puzzle) { puzzle.par } else { none }
}

fn fault_in(drawing: Drawing) -> Fault? {
  if check(drawing) is :has(fault) { fault } else { none }
}

test "two cups can't be dried through a flap of 3, and take three tips through a flap of 1" {
  expect fault_in(two_cups(3)) == :cannot_be_dried
  expect par_of(two_cups(1)) == 3 and played(two_cups(1).ear(), tips_of("RRL")).status() == :dry
}

test "a running drop, a wet spot, a ridge with no wall and a blocked way out are named and placed" {
  expect fault_in(drawn("o-.-.1E\n| |\n. o-o")) == :not_at_rest(square(0, 0))
  expect fault_in(drawn(".-.-.1E\n| |\no o-*")) == :lies_on_spot(square(2, 1))
  expect fault_in(drawn(".-^-.1E\n| |\no o-o")) == :ridge_has_no_wall(square(1, 0))
  expect fault_in(drawn(".-.-.1E .\n| |\no o-o")) == :way_out_meets_canal(square(4, 0))
}

test "a copy of any of the 18 passes, with the same par" {
  level = levels[each(0..levels.size)]
  expect par_of(copy_of(level.name)) == level.par
}

test "turning an arrow changes An Earful's par, and strands The Fork's water" {
  var earful = copy_of("An Earful"), fork = copy_of("The Fork")
  earful.set_fill(square(3, 1), :ridge(:left))
  expect par_of(earful) == 12 and played(earful.ear(), tips_of("RLLLLLRRLRLR")).status() == :dry
  expect fork.fill(square(2, 2)) == :ridge(:down)
  fork.set_fill(square(2, 2), :ridge(:up))
  expect fault_in(fork) == :cannot_be_dried
}

test "a drop that's midway between two edges takes the screen's left" {
  expect par_of(drawn(midway)) == 1 and played(drawn(midway).ear(), tips_of("R")).status() == :dry

  swapped = drawn("  .-E\n  |\n.-.\n| |\no .-*")
  expect played(swapped.ear(), tips_of("R")).status() == :tickled
  expect par_of(swapped) == 2 and played(swapped.ear(), tips_of("LL")).status() == :dry
}

test "there have to be 1 to 20 drops, and a way out" {
  full = "o-o-o-o-o-o-o\n|\n"
  expect fault_in(Drawing()) == :no_drops and fault_in(drawn(".-E")) == :no_drops
  expect fault_in(drawn("o")) == :no_way_out
  expect par_of(drawn("E\n|\n{full}{full}o-o-o-o-o-o")) is not none
  expect fault_in(drawn("E\n|\n{full}{full}o-o-o-o-o-o-o")) == :too_many_drops(21)
}

test "ways out may run side by side, but not into one cell, or across each other" {
  expect par_of(drawn(".-E\n|\n.-E\n|\no")) is not none
  expect fault_in(drawn(".-E\n| |\no-o")) == :ways_out_meet(square(1, 0))
  expect fault_in(drawn(".-E\n|\n.   E\n|   |\no-o-o")) == :ways_out_meet(square(2, 0))
}

test "a ridge stands on a wall at either hand, and not on a flap" {
  expect plain_fault(drawn("  E\n  |\n  v-.\n  |\no-o")) is none
  expect plain_fault(drawn("  E\n  |\n.-v\n  |\n  o-o")) is none
  expect plain_fault(drawn("  E\n  |\n.-v1.\n  |\n  o")) == :ridge_has_no_wall(square(1, 0))
}

test "a ridge needs a fall on both sides, with each wall that it stands on as the floor" {
  expect plain_fault(drawn("  E\n  |\n  v\n  |\no-o-o")) is none
  for bottom in ["o-o", "  o-o", "o1o-o", "  o"] {
    expect plain_fault(drawn("  E\n  |\n  v\n  |\n{bottom}")) is :ridge_has_no_fall(_)
  }

  // It's the same behind the arrow. A flap isn't stood on, so it needs no fall as a floor.
  expect plain_fault(drawn("E\n|\n^-.\n|\no")) == :ridge_has_no_fall(square(0, 0))
  expect plain_fault(drawn("  E\n  |\n  ^1.\n  |\no-o")) is none
}

test "a fall may be beyond a flap in the floor, or be a way out in the floor" {
  expect plain_fault(drawn("  .\n  |\nE->-.-.\n    1 |\n    o o")) is none
  expect plain_fault(drawn("  .\n  |\nE->-.-.\n    1 |\n    o E")) is none
  expect plain_fault(drawn("  .\n  |\nE->-.-.\n    1 1\n    o E")) is :ridge_has_no_fall(_)
}

test "water may lie on a flap that's too stiff, or that has no room under it" {
  expect plain_fault(drawn("o-o\n  2\n  E")) == :pours_through_flap(square(1, 0))
  expect plain_fault(drawn("o-o\n1 1\no E")) == :pours_through_flap(square(1, 0))
  expect plain_fault(drawn("o-o\n  3\n  E")) is none
  expect plain_fault(drawn("E\n|\no\n1\no")) is none
}

test "water isn't at rest beside a way out, or while it's higher on one side of a U-bend" {
  expect plain_fault(drawn("o-.-E")) == :not_at_rest(square(0, 0))
  expect plain_fault(drawn("o .-E\n| |\no .\n| |\no-o")) == :not_at_rest(square(0, 0))
}

test "an ear of over 10,000 positions is too tangled, even though it could be dried" {
  set_time_limit(120s)
  expect par_of(drawn(knotty)) is not none and fault_in(drawn(too_knotty)) == :too_tangled
  expect Chart.of(drawn(too_knotty).ear(), most: 15_400)?.par() == 25
}

test "only the first thing that's wrong is given" {
  expect plain_fault(drawn("o-^-.\n|\n*")) == :no_way_out
  expect plain_fault(drawn("o-^-E .\n|\n*")) is :way_out_meets_canal(_)
  expect plain_fault(drawn("o-^-E\n|\n*")) is :ridge_has_no_wall(_)
  expect plain_fault(drawn(">-^-E\n\no")) == :ridge_has_no_wall(square(1, 0))
  expect plain_fault(drawn("o->-E\n|\n*")) is :ridge_has_no_fall(_)
  expect plain_fault(drawn("o-.-E\n\no-*")) is :not_at_rest(_)
}

test "any drawing gets a verdict, and no tip is needed to settle one that passes" (
  changes: [(u8, u8); 30],
) {
  drawing = any_drawing(changes)
  if fault_in(drawing) is none | some(:cannot_be_dried) {
    start = Game(drawing.ear())
    var water = copy start.water
    expect flow.settle(edit water, start.course)
      .all(rush => rush.paths.is_empty() and not game.tickles(rush))
  }
}

test "a drawing that passes can be dried in its par, and in no fewer tips" {
  set_time_limit(120s)
  puzzles = some_puzzles()
  for puzzle in puzzles {
    start = Game(puzzle.drawing.ear())
    expect can_win_within(start, puzzle.par) and not can_win_within(start, puzzle.par - 1)
  }

  ways_out = puzzles.flat_map(puzzle => puzzle.drawing.ways_out().map(((_, way)) => way))
  expect Set.of(ways_out).size == 4
}
