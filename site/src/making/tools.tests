import ./examples { drawn, square }

// The drawing after a tap on the right side of its top left square.
fn touched(sketch: Str, brush: Brush) -> Drawing {
  var drawing = drawn(sketch)
  brush.touch(edit drawing, :tap(square(0, 0), :right))
  drawing
}

test "a tool for cells changes the cell, and keeps its passages" {
  for (tool, sketch) in [(Tool.canal, ".-."), (:drop, "o-."), (:ridge, "<-."), (:spot, "*-.")] {
    expect touched("v-.", Brush { tool, arrow: :left }) == drawn(sketch)
  }

  expect touched("v-.\n  |\n. .", Brush { tool: :flesh }) == drawn("  .\n  |\n. .")
}

test "a tool for sides goes by whether there's canal beyond" {
  cases = [
    (Tool.passage, "o-.", "o-."),
    (:wall, "o .", "o"),
    (:flap, "o7.", "o7E"),
    (:way_out, "o3.", "o-E"),
  ]
  for (tool, inside, outside) in cases {
    expect touched("o3.", Brush { tool, needs: 7 }) == drawn(inside)
    expect touched("o3E", Brush { tool, needs: 7 }) == drawn(outside)
  }
}

test "a tap that's near no side fills a cell as any tap does, and changes no side" {
  for tool in Tool.all {
    var drawing = drawn("v3.")
    Brush { tool }.touch(edit drawing, :tap(square(0, 0), none))
    is_for_sides = tool is :passage | :wall | :flap | :way_out
    expect drawing == if is_for_sides { drawn("v3.") } else { touched("v3.", Brush { tool }) }
  }
}

test "a drag digs a passage past what's there, and stops at the board's edge" {
  var drawing = drawn("o *")
  brush = Brush { tool: each(Tool.canal, :drop, :passage) }
  for (x, way) in [(0, Direction.right), (1, :right), (2, :up)] {
    brush.touch(edit drawing, :drag(square(x, 0), way))
  }

  expect drawing == drawn("o-*-.")
}

test "a drag with flesh fills in" {
  var drawing = drawn("o-.-.-E")
  Brush { tool: :flesh }.touch(edit drawing, :drag(square(2, 0), :left))
  expect drawing == drawn("o")
}
