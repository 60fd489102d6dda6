// What each of the workshop's tools does to a drawing.
import /site/src/rules/grid { Direction }
import ./drawing { Drawing, Square, next_square }

pub table Tool | label: Str | is_for_sides: Bool {
  canal        | "Canal"    | false
  drop         | "Drop"     | false
  ridge        | "Ridge"    | false
  spot         | "Spot"     | false
  flesh        | "Flesh"    | false
  passage      | "Passage"  | true
  wall         | "Wall"     | true
  flap         | "Flap"     | true
  way_out      | "Way out"  | true
}

pub type Needs = Int where 1 <= it <= 9

// A tool, with the arrow that it would give a ridge and the number that it would give a flap.
pub data Brush { tool: Tool = :canal, arrow: Direction = :right, needs: Needs = 2 }

// A tap on this square, nearest to this side of it.
pub fn Brush.touch(self, edit drawing: Drawing, square: Square, side: Direction) {
  match @tool {
    :canal => drawing.set_fill(square, :canal)
    :drop => drawing.set_fill(square, :drop)
    :ridge => drawing.set_fill(square, :ridge(@arrow))
    :spot => drawing.set_fill(square, :spot)
    :flesh => drawing.set_fill(square, :flesh)
    :passage => dig(edit drawing, square, side)
    :wall => drawing.set_side(square, side, :wall)
    :flap => drawing.set_side(square, side, :flap(@needs))
    :way_out => if drawing.canals_at(square, side) == 1 { drawing.set_side(square, side, :open) }
  }
}

// The other tools change just one side, however far they're dragged.
pub fn Brush.travels(self) -> Bool { @tool is not :wall | :flap | :way_out }

// One step of a drag, which digs a passage, or else fills both squares with flesh.
pub fn Brush.drag(self, edit drawing: Drawing, from: Square, direction: Direction) {
  if @tool != :flesh { return dig(edit drawing, from, direction) }
  drawing.set_fill(from, :flesh)
  if next_square(from, direction) is some(next) { drawing.set_fill(next, :flesh) }
}

// It leaves any drop, ridge or spot that it passes.
fn dig(edit drawing: Drawing, from: Square, direction: Direction) {
  next = next_square(from, direction) else return
  for square in [from, next] {
    if drawing.fill(square) == :flesh { drawing.set_fill(square, :canal) }
  }

  drawing.set_side(from, direction, :open)
}
