// The player's hold on the giant's head, while they drag it round.
import ./rules/game { Tip }

// Letting go of the head beyond this angle tips it.
const tipping_point = 0.3

// How far it has been dragged clockwise, or none while it isn't held.
pub var angle: F64? = none

pub fn take_hold() { @angle = 0.0 }
pub fn pull(further: F64) { @angle = @angle.map(so_far => so_far + further) }
pub fn lose_hold() { @angle = none }

// Returns the tip that the drag comes to, if it went far enough.
pub fn let_go() -> Tip? {
  reached = try @angle.take()
  if reached.abs() >= tipping_point {
    if reached > 0.0 { :right } else { :left }
  } else {
    none
  }
}
