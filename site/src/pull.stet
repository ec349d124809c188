// A slingshot gesture: press anywhere on the hill, pull back, and let go.
import ./ball { Strength }
import ./vector { Vector }

// A pull that's shorter than this many pixels is only a tap, and doesn't kick.
const slack = 16.0

// `pointer` is the id of the mouse or finger, and `width` is the screen's. All are in pixels.
pub data Pull { pointer: Int, from: Vector, to: Vector, width: F64 }

pub fn Pull.strength(self) -> Strength? {
  stretch = (@to - @from).length() - slack
  if stretch <= 0.0 { return none }
  full_stretch = min(@width * 0.45, 250.0)
  (100.0 * stretch / full_stretch).ceil().to_int_clamped(1, 100)
}
