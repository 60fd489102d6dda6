// Where the giant goes on the screen.
import ./point { Point, at }

// The middle of the ear, from the middle of the head.
pub const ear_offset = at(-62.0, 12.0)

// How far below the middle of the head the sea is.
pub const waterline = 520.0

// `head` is the middle of the head, in pixels, and `zoom` is the pixels in one of the head's units.
pub data Camera { head: Point, zoom: F64 }

// Fits his head in a box. A narrow box crops his nose, since it's the ear that needs the room.
pub fn fitting(corner: Point, width: F64, height: F64) -> Camera {
  zoom = max(min(width / 920.0, height / 1090.0), 0.05)
  Camera { head: corner + at(width / 2.0, height / 2.0 - 35.0 * zoom), zoom }
}
