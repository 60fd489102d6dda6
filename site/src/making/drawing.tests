import /site/src/levels { levels }
import ./examples { any_drawing, drawn, square, two_cups }

test "a copy of any of the 18 is the same ear, moved to the board's corner" {
  ear = levels[each(0..levels.size)].ear()
  made = Drawing.of(ear)?.ear() else panic("it doesn't fit")
  expect made.cells().size == ear.cells().size
  for i, cell in ear.cells() {
    twin = made.cells()[i]
    expect twin - cell == made.cells()[0] - ear.cells()[0]
    expect made.tile(twin) == ear.tile(cell) and made.starts_wet[twin] == ear.starts_wet[cell]
    expect Direction.all.all(way => made.side(twin, way) == ear.side(cell, way))
  }
}

test "an ear of eight cells across doesn't fit" {
  expect Drawing.of(Ear.from_sketch(".-.-.-.-.-.-.-.")) is none
}

test "filling a square walls it in, and takes its way out with it" {
  var drawing = two_cups(3)
  drawing.set_fill(square(2, 0), :flesh)
  expect drawing == drawn(".-.\n| |\no o-o") and drawing.ways_out() == []
}

test "filling the flesh beyond a way out changes nothing, and digging it makes a passage" {
  var drawing = two_cups(3)
  drawing.set_fill(square(3, 0), :flesh)
  expect drawing == two_cups(3) and drawing.ways_out() == [(square(2, 0), :right)]
  drawing.set_fill(square(3, 0), :canal)
  expect drawing == drawn(".-.-.3.\n| |\no o-o") and drawing.ways_out() == []
}

test "nothing opens between flesh and flesh" {
  var drawing = Drawing()
  drawing.set_side(square(3, 3), each(Direction.up, :left), :open)
  expect drawing == Drawing()
}

test "any drawing's ear has just what was drawn" (changes: [(u8, u8); 60]) {
  drawing = any_drawing(changes)
  ear = drawing.ear()
  for at in squares {
    expect ear.starts_wet[at] == (drawing.fill(at) == :drop)
    expect match drawing.fill(at) {
      :flesh => ear.tile(at) is :flesh | :way_out
      :canal | :drop => ear.tile(at) == :canal
      :ridge(arrow) => ear.tile(at) == :ridge(arrow)
      :spot => ear.tile(at) == :spot
    }

    for way in Direction.all {
      expect ear.side(at, way) == drawing.side(at, way)
      if next_square(at, way) is some(next) {
        expect drawing.side(at, way) == drawing.side(next, grid.opposite(way))
      }
    }
  }
}
