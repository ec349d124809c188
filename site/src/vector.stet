// Points and directions in the plane. Lengths are in ball radii, x points toward the summit, and y
// points up.

pub data Vector { x: F64 = 0.0, y: F64 = 0.0 }
pub Vector is vector

// The unit vector that is `angle` radians above level.
pub fn heading(angle: F64) -> Vector { Vector { x: angle.cos(), y: angle.sin() } }

// The unit vector that is `angle` radians clockwise from straight up, like the hand of a clock.
// The clamp changes nothing, but the prover doesn't know a sine's range without it.
pub fn bearing(angle: F64) -> Vector { Vector { x: angle.sin().clamp(-1.0, 1.0), y: angle.cos() } }

pub fn Vector.dot(self, other: Vector) -> F64 { @x * other.x + @y * other.y }

pub fn Vector.length(self) -> F64 { @dot(self).sqrt() }

// This vector after a quarter turn counterclockwise.
pub fn Vector.left(self) -> Vector { Vector { x: -@y, y: @x } }

// The point that is `share` of the way from this one to `other`.
pub fn Vector.toward(self, other: Vector, share: F64) -> Vector { self + (other - self) * share }

pub fn xy(x: F64, y: F64) -> Vector { Vector { x, y } }
