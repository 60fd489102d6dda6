// Drawings that several tests use.
import random
import /site/src/levels { levels }
import /site/src/rules/grid { Direction }
import /site/src/rules/helpers { sketched }
import ./check { Puzzle, check }
import ./design { Design }
import ./drawing { Drawing, Fill, Gate, Square, square_at, squares }

pub fn drawn(sketch: Str) -> Drawing {
  Drawing.of(sketched(sketch)) else panic("the test's sketch is too large")
}

// These count from 0, at the board's top left.
pub fn square(x: Int, y: Int) -> Square { square_at(x + 1, y + 1) else panic("off the board") }

pub fn copy_of(name: Str) -> Drawing {
  drawn(levels.first_where(level => level.name == name)?.sketch else panic("no such level"))
}

// With a flap of 1 its par is 3, and with a flap of 3 it can't be dried.
pub fn two_cups(flap: Int) -> Drawing { drawn(".-.-.{flap}E\n| |\no o-o") }

pub const cups = Design { name: "Cups", drawing: two_cups(1) }
pub const stuck = Design { name: "Stuck", drawing: two_cups(3) }

// Its par is 1.
pub const midway = """
    .-*
    |
  .-.
  | |
  o .-E
  """

// Water can't fall from the end that its arrow points to.
pub const dead_end = """
    .
    |
    .
    |
  .-^
  | |
  o .-E
  """

// With somewhere to fall, its par is 2.
pub const pit = """
    .-.
    |
    .
    |
  .-^
  | |
  o .-E
  """

// A search made these as tangled as it could. They have 7,007 and 15,400 positions.
pub const knotty = """
  .-.-.-. .-. .1E
  | |     2 1 |
  o . .5. .-. .
    | 3     2 |
  .-.-.-. .-.-.
  | |   | |   |
  o . o6.-. . o
    | | 2 | |
  .-o o .-.-<-.
  3   |   |   |
  .-.6o3.-.-. o
  | | 5 | 3   |
  o-.-o-o o-o-o
  """

pub const too_knotty = """
  .-.-.-. .-. .1E
  | | 8   2 1 |
  o ^ . .-o-. .
    | 3     2 |
  .-.-.-.9.-.-.
  | 4 8 | |   |
  . .4o .-.3. o
    | |   | |
  .-o o5.-.-<-.
  2   |   |   |
  .-. o3.-.-o o
  5 |   | | 7 |
  o-.3o-o o6o-o
  """

// Any drawing at all. Each pair of numbers is one change, and they're kept close enough to meet.
pub fn any_drawing(changes: [(u8, u8)]) -> Drawing {
  fills: List<Fill> =
    [Fill.flesh, :canal, :canal, :drop, :drop, :spot] + Direction.all.map(way => Fill.ridge(way))
  var drawing = Drawing()
  for (place, pick) in changes {
    at = if place < 49 { squares[Int(place)] } else { square(Int(place) % 3, Int(place) / 3 % 3) }
    (kind, rest) = (Int(pick) % 6, Int(pick) / 6)
    gate: Gate = match rest % 20 {
      0 => :wall
      1..=9 => :flap(rest % 20)
      else => :open
    }

    if kind < 4 {
      drawing.set_side(at, Direction.all[kind], gate)
    } else {
      drawing.set_fill(at, fills[rest % fills.size])
    }
  }

  drawing
}

// Small drawings that pass, out of this many tries. Their ways out go in all four directions.
pub fn some_puzzles(tries: Int) -> List<Puzzle> {
  var rng = random.new(1), found = List<Puzzle>()
  for _ in 0..tries {
    var drawing = Drawing()
    cells = List.filled_by(9, i => square(i % 3, i / 3))
    for i, at in cells {
      marks: List<Fill> = [:canal, :canal, :canal, :spot, :ridge(Direction.all[rng.below(4)])]
      is_wet = rng.below(10) < [0, 2, 6][i / 3]
      drawing.set_fill(at, if is_wet { :drop } else { marks[rng.below(marks.size)] })
    }

    for at in cells {
      for way in Direction.all {
        if rng.below(10) >= (if drawing.canals_at(at, way) == 2 { 4 } else { 1 }) { continue }
        drawing.set_side(at, way, if rng.below(4) == 0 { :flap(1 + rng.below(3)) } else { :open })
      }
    }

    if check(drawing) is :passes(puzzle) { found.push(puzzle.value) }
  }

  found
}
