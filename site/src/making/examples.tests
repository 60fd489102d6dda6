// Drawings that several tests use.
import random
import /site/src/levels { levels }
import /site/src/rules/grid { Direction, clockwise, opposite }
import /site/src/rules/helpers { sketched }
import ./check { Puzzle, check, plain_fault }
import ./design { Design }
import ./drawing { Drawing, Fill, Gate, Square, next_square, square_at, squares }

pub fn drawn(sketch: Str) -> Drawing {
  Drawing.of(sketched(sketch)) else panic("the test's sketch is too large")
}

// These count from 0, at the board's top left.
pub fn square(x: Int, y: Int) -> Square { square_at(x + 1, y + 1) else panic("off the board") }

pub fn copy_of(name: Str) -> Drawing {
  drawn(levels.first_where(level => level.name == name)?.sketch else panic("no such level"))
}

// With a flap of 1 its par is 3, and with a flap of 3 it can't be dried.
pub fn two_cups(flap: Int) -> Drawing { drawn(".-.-.{flap}E\n| |\no o-o") }

pub const cups = Design { name: "Cups", drawing: two_cups(1) }
pub const stuck = Design { name: "Stuck", drawing: two_cups(3) }

// Its par is 1.
pub const midway = """
    .-*
    |
  .-.
  | |
  o .-E
  """

// Water can't fall from the end that its arrow points to.
pub const dead_end = """
    .
    |
    .
    |
  .-^
  | |
  o .-E
  """

// With somewhere to fall, its par is 2.
pub const pit = """
    .-.
    |
    .
    |
  .-^
  | |
  o .-E
  """

// A search made these as tangled as it could. They have 7,007 and 15,400 positions.
pub const knotty = """
  .-.-.-. .-. .1E
  | |     2 1 |
  o . .5. .-. .
    | 3     2 |
  .-.-.-. .-.-.
  | |   | |   |
  o . o6.-. . o
    | | 2 | |
  .-o o .-.-<-.
  3   |   |   |
  .-.6o3.-.-. o
  | | 5 | 3   |
  o-.-o-o o-o-o
  """

pub const too_knotty = """
  .-.-.-. .-. .1E
  | | 8   2 1 |
  o ^ . .-o-. .
    | 3     2 |
  .-.-.-.9.-.-.
  | 4 8 | |   |
  . .4o .-.3. o
    | |   | |
  .-o o5.-.-<-.
  2   |   |   |
  .-. o3.-.-o o
  5 |   | | 7 |
  o-.3o-o o6o-o
  """

// Any drawing at all. Each pair of numbers is one change, and they're kept close enough to meet.
pub fn any_drawing(changes: [(u8, u8)]) -> Drawing {
  fills: List<Fill> =
    [Fill.flesh, :canal, :canal, :drop, :drop, :spot] + Direction.all.map(way => Fill.ridge(way))
  var drawing = Drawing()
  for (place, pick) in changes {
    at = if place < 49 { squares[Int(place)] } else { square(Int(place) % 3, Int(place) / 3 % 3) }
    (kind, rest) = (Int(pick) % 6, Int(pick) / 6)
    gate: Gate = match rest % 20 {
      0 => :wall
      1..=9 => :flap(rest % 20)
      else => :open
    }

    if kind < 4 {
      drawing.set_side(at, Direction.all[kind], gate)
    } else {
      drawing.set_fill(at, fills[rest % fills.size])
    }
  }

  drawing
}

// Small drawings that pass. Their ways out go in all four directions. A stricter check could leave
// few of them, so any test that uses them fails unless there are enough, with enough ridges.
pub fn some_puzzles() -> List<Puzzle> {
  var rng = random.new(1), found = List<Puzzle>()
  for _ in 0..6000 {
    var drawing = small_drawing(edit rng)

    // A ridge seldom passes by chance.
    if plain_fault(drawing) is some(:ridge_has_no_wall(_) | :ridge_has_no_fall(_)) {
      for at in corner { dig_falls(edit drawing, at) }
    }

    if check(drawing) is :passes(puzzle) { found.push(puzzle.value) }
  }

  ridged = found.count(puzzle => corner.any(at => puzzle.drawing.fill(at) is :ridge(_)))
  expect found.size >= 90 and ridged >= 65
  found
}

const corner: List<Square> = List.filled_by(9, i => square(i % 3, i / 3))

fn small_drawing(edit rng: random.Rng) -> Drawing {
  var drawing = Drawing()
  for i, at in corner {
    marks: List<Fill> = [:canal, :canal, :canal, :spot, :ridge(Direction.all[rng.below(4)])]
    is_wet = rng.below(10) < [0, 2, 6][i / 3]
    drawing.set_fill(at, if is_wet { :drop } else { marks[rng.below(marks.size)] })
  }

  for at in corner {
    for way in Direction.all {
      if rng.below(10) >= (if drawing.canals_at(at, way) == 2 { 4 } else { 1 }) { continue }
      drawing.set_side(at, way, if rng.below(4) == 0 { :flap(1 + rng.below(3)) } else { :open })
    }
  }

  drawing
}

// Stands a ridge that's here on one wall, opens its roof, and digs it a fall on each side.
fn dig_falls(edit drawing: Drawing, at: Square) {
  :ridge(arrow) = drawing.fill(at) else return
  hand = clockwise(arrow)
  roof = if drawing.canals_at(at, hand) == 2 { hand } else { opposite(hand) }
  drawing.set_side(at, roof, :open)
  drawing.set_side(at, opposite(roof), :wall)
  for way in [arrow, opposite(arrow)] {
    drawing.set_side(at, way, :open)
    if drawing.canals_at(at, way) == 2 and next_square(at, way) is some(beside) {
      drawing.set_side(beside, opposite(roof), :open)
    }
  }
}
