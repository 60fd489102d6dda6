// What each of the workshop's tools does to a drawing.
import /site/src/rules/grid { Direction }
import ./drawing { Drawing, Square, next_square }

// A tool that travels follows a drag from square to square. The others set just the side by which
// it leaves its first square.
pub table Tool | label: Str | travels: Bool {
  canal        | "Canal"    | true
  drop         | "Drop"     | true
  ridge        | "Ridge"    | true
  spot         | "Spot"     | true
  flesh        | "Flesh"    | true
  passage      | "Passage"  | true
  wall         | "Wall"     | false
  flap         | "Flap"     | false
  way_out      | "Way out"  | false
}

pub type Needs = Int where 1 <= it <= 9

// A tool, with the arrow that it would give a ridge and the number that it would give a flap.
pub data Brush { tool: Tool = :canal, arrow: Direction = :right, needs: Needs = 2 }

// What the pointer and the keys both come to. A drag is of one cell, and Space is a tap that's near
// no side.
pub type Touch = tap(at: Square, near: Direction?) | drag(from: Square, way: Direction)

pub fn Brush.touch(self, edit drawing: Drawing, made: Touch) {
  match made {
    :tap(square, near) => @tap(edit drawing, square, near)
    :drag(from, way) if not @tool.travels => @tap(edit drawing, from, way)
    :drag(from, way) if @tool == :flesh => fill_in(edit drawing, from, way)
    :drag(from, way) => dig(edit drawing, from, way)
  }
}

fn Brush.tap(self, edit drawing: Drawing, square: Square, near: Direction?) {
  match (@tool, near) {
    (:canal, _) => drawing.set_fill(square, :canal)
    (:drop, _) => drawing.set_fill(square, :drop)
    (:ridge, _) => drawing.set_fill(square, :ridge(@arrow))
    (:spot, _) => drawing.set_fill(square, :spot)
    (:flesh, _) => drawing.set_fill(square, :flesh)
    (_, none) => {}
    (:passage, some(side)) => dig(edit drawing, square, side)
    (:wall, some(side)) => drawing.set_side(square, side, :wall)
    (:flap, some(side)) => drawing.set_side(square, side, :flap(@needs))
    (:way_out, some(side)) => if drawing.canals_at(square, side) == 1 {
      drawing.set_side(square, side, :open)
    }
  }
}

fn fill_in(edit drawing: Drawing, from: Square, direction: Direction) {
  drawing.set_fill(from, :flesh)
  if next_square(from, direction) is some(next) { drawing.set_fill(next, :flesh) }
}

// It leaves any drop, ridge or spot that it passes.
fn dig(edit drawing: Drawing, from: Square, direction: Direction) {
  next = next_square(from, direction) else return
  for square in [from, next] {
    if drawing.fill(square) == :flesh { drawing.set_fill(square, :canal) }
  }

  drawing.set_side(from, direction, :open)
}
