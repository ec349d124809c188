// The pebble, and how it shifts the ball's weight. The whole ball has a mass of 1.
import ./vector { Vector }

pub const radius = 0.19

// The pebble is half of the ball's mass.
const mass = 0.5

// How far the pebble's middle can be from the ball's, which leaves it just covered.
pub const reach = 0.78

pub type Percent = Int where 0 <= it <= 100
pub type Degrees = Int where 0 <= it < 360

// `offset` is 0 at the ball's center and 100 at the pebble's reach. `angle` is clockwise from the
// top of a ball that hasn't turned yet, so rolling doesn't change it.
pub data Pebble { offset: Percent = 0, angle: Degrees = 0 }

// How far the pebble is from the ball's center.
pub fn Pebble.distance(self) -> F64 { reach * F64(@offset) / 100.0 }

// How far the center of mass is from the ball's center.
pub fn Pebble.eccentricity(self) -> F64 { mass * @distance() }

// The ball's moment of inertia about its center of mass, with the dung and the pebble as spheres.
pub fn Pebble.inertia(self) -> F64 {
  dung = 1.0 - mass
  0.4 * dung + 0.4 * mass * radius * radius + dung * mass * @distance() * @distance()
}

// The offset and bearing that are nearest to a point, given from the ball's center. A point that's
// very near the center counts as on it, or nobody could drag the pebble there.
pub fn nearest_place(point: Vector) -> (Percent, Degrees) {
  offset = (100.0 * point.length() / reach).round().to_int_clamped(0, 100)
  bearing = point.x.atan2(point.y).to_degrees().round().floor_mod(360.0).to_int_clamped(0, 359)
  (if offset <= 6 { 0 } else { offset }, bearing)
}
