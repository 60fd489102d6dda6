// A drop that has left the ear, on its way down to the sea. It's measured in the head's units, from
// the middle of the head, and doesn't turn with it.
import /site/src/shapes/camera { ear_offset, waterline }
import /site/src/shapes/canal { Canal, Spout }
import /site/src/shapes/point { Point, at, toward }

const gravity = 1500.0
const splash_seconds = 0.5

// `splash` goes from 0 to 1 once it has landed.
pub data Drip { place: Point, velocity: Point, splash: F64 = 0.0 }

// Each drop's `number` gives it a slightly different aim.
pub fn Drip.new(canal: Canal, spout: Spout, tilt: F64, number: Int) -> Drip {
  mouth = ear_offset + (canal.mouth(spout) - canal.middle) * canal.cell_size
  aim = tilt + 0.16 * (F64(number) * 2.4).sin()
  Drip { place: mouth.turned(tilt), velocity: toward(spout.direction).turned(aim) * 380.0 }
}

pub fn Drip.advance(edit self, seconds: F64) {
  if @place.y >= waterline {
    @splash += seconds / splash_seconds
  } else {
    @velocity += at(0.0, gravity * seconds)
    @place += @velocity * seconds
    @place.y = min(@place.y, waterline)
  }
}
