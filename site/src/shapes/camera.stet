// Where the giant goes on the screen.
import ./point { Point, at }

// The middle of the ear, from the middle of the head.
pub const ear_offset = at(-62.0, 12.0)

// How far below the middle of the head the sea is.
pub const waterline = 520.0

// `head` is the middle of the head, in pixels, and `zoom` is the pixels in one of the head's units.
pub data Camera { head: Point, zoom: F64 }

// The fewest pixels across a cell at which the numbers and the arrows are easy to read.
const legible_cell = 30.0

// How far the ear's rim gets from the middle of the head, as that turns.
const ear_reach = 395.0

// Fits his head in a box. A narrow box crops his nose, since it's the ear that needs the room, and
// if the ear's cells would be too small to read, it comes closer until the ear fills the box.
pub fn fitting(corner: Point, width: F64, height: F64, cell_size: F64) -> Camera {
  whole_head = min(width / 920.0, height / 1090.0)
  whole_ear = min(width, height) / (2.0 * ear_reach)
  zoom = max(max(whole_head, min(legible_cell / cell_size, whole_ear)), 0.05)
  lift = min(35.0 * zoom, max(height / 2.0 - ear_reach * zoom, 0.0))
  Camera { head: corner + at(width / 2.0, height / 2.0 - lift), zoom }
}
