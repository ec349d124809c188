// How a lopsided ball moves. It's a rigid body on which gravity and the ground act, and that's all:
// the surges, skids and hops follow from where its weight is.
import ./ground { Ground, Spot }
import ./pebble { Degrees, Pebble, Percent }
import ./vector { Vector, bearing }

pub const gravity = 22.0
pub const ticks_per_second = 240
const tick = 1.0 / F64(ticks_per_second)

// The ball is touching the ground when it's this close.
const skin = 0.005

// A landing that's slower than this doesn't bounce.
const least_bounce = 1.5

// Rolling resistance is never more than this much torque for each unit of spin. So it slows the
// ball, but can't hold it still with its weight off balance. This value ends a rocking soonest.
const damping = 4.2

pub type Strength = Int where 1 <= it <= 100

// A kick at full strength has the energy to lift the ball this many radii.
const strongest_lift = 7.5

// `velocity` is that of the center of mass. `turn` and `spin` are clockwise, which is the way that
// the ball rolls uphill. `under` is the nearest spot on the ground.
pub data Ball {
  pebble: Pebble,
  center: Vector,
  under: Spot,
  turn: F64 = 0.0,
  velocity: Vector = Vector {},
  spin: F64 = 0.0,
}

pub fn Ball.resting_on(spot: Spot, pebble: Pebble) -> Ball {
  Ball { pebble, center: spot.point + spot.normal(), under: spot }
}

// The way from the ball's center to the pebble, as a unit vector.
pub fn Ball.heavy_side(self) -> Vector { bearing(F64(@pebble.angle).to_radians() + @turn) }

// Where the player sees the pebble, clockwise from straight up.
pub fn Ball.pebble_bearing(self) -> Degrees { (@pebble.angle + @degrees_turned()) % 360 }

// The pebble that the player would see at this bearing, with the ball turned as it is.
pub fn Ball.pebble_at(self, offset: Percent, degrees: Degrees) -> Pebble {
  claim result.offset == offset and Ball { ..self, pebble: result }.pebble_bearing() == degrees

  Pebble { offset, angle: (degrees - @degrees_turned()).floor_mod(360) }
}

fn Ball.degrees_turned(self) -> Degrees {
  @turn.to_degrees().round().floor_mod(360.0).to_int_clamped(0, 359)
}

pub fn Ball.pebble_point(self) -> Vector { @center + @heavy_side() * @pebble.distance() }

// The way from the ball's center to its center of mass.
pub fn Ball.weight_offset(self) -> Vector { @heavy_side() * @pebble.eccentricity() }

// How far the ball is above the ground.
pub fn Ball.gap(self) -> F64 { (@center - @under.point).dot(@under.normal()) - 1.0 }

pub fn Ball.is_touching(self) -> Bool { @gap() <= skin }

// How fast the ball's underside is sliding over the ground, toward the summit.
pub fn Ball.skid(self) -> F64 { @contact_speed(@under.tangent()) }

// The ball as it sets off uphill, rolling without a skid. Kicks of one strength have the same
// energy wherever the pebble is.
pub fn Ball.kicked(self, strength: Strength) -> Ball {
  claim result.pebble == @pebble

  energy = gravity * strongest_lift * F64(strength) / 100.0
  arm = @under.normal() + @weight_offset()
  spin = (2.0 * energy / (@pebble.inertia() + arm.dot(arm))).sqrt()
  Ball { ..self, spin, velocity: arm.left() * -spin }
}

// The ball one tick later.
pub fn Ball.advanced(self, ground: Ground) -> Ball {
  claim result.pebble == @pebble

  var ball = self
  ball.velocity.y -= gravity * tick
  if ball.is_touching() { ball.resist_rolling() }
  ball.meet_ground()
  ball.move(ground)
  ball
}

fn Ball.resist_rolling(edit self) {
  most = @under.surface.drag * gravity
  @spin -= (damping * @spin).clamp(-most, most) * tick / @pebble.inertia()
}

// Gives the ball the impulse that keeps it out of the ground for this tick, with whatever friction
// that allows.
fn Ball.meet_ground(edit self) {
  (normal, tangent) = (@under.normal(), @under.tangent())
  approach = -@contact_speed(normal)
  room = max(@gap(), 0.0) / tick
  if approach <= room { return }

  lift = approach + if approach > least_bounce { approach * @under.surface.bounce } else { -room }
  skid = @skid()

  // These say how much an impulse in one direction changes the contact's speed in another. They
  // aren't independent, since an impulse that misses the center of mass also spins the ball.
  inertia = @pebble.inertia()
  (normal_lever, tangent_lever) = (@lever(normal), @lever(tangent))
  normal_give = 1.0 + normal_lever * normal_lever / inertia
  tangent_give = 1.0 + tangent_lever * tangent_lever / inertia
  cross_give = normal_lever * tangent_lever / inertia

  // First try the impulse that stops the skid too.
  determinant = normal_give * tangent_give - cross_give * cross_give
  var push = (tangent_give * lift + cross_give * skid) / determinant
  var friction = -(normal_give * skid + cross_give * lift) / determinant
  if friction.abs() > @under.surface.grip * push {
    grip = @under.surface.grip * friction.sign()
    push = lift / (normal_give + grip * cross_give)
    friction = grip * push
  }

  @velocity += normal * push + tangent * friction
  @spin += (normal_lever * push + tangent_lever * friction) / inertia
}

// It's the center of mass that flies straight, and the rest of the ball swings around it.
fn Ball.move(edit self, ground: Ground) {
  weight = @center + @weight_offset() + @velocity * tick
  @turn += @spin * tick
  @center = weight - @weight_offset()
  @under = ground.nearest(@center, @under)
  @center -= @under.normal() * min(@gap(), 0.0)
}

// The clockwise leverage that a push in this direction has, from the contact point.
fn Ball.lever(self, direction: Vector) -> F64 {
  (@under.normal() + @weight_offset()).left().dot(direction)
}

// How fast the part of the ball that's nearest the ground is moving in this direction.
fn Ball.contact_speed(self, direction: Vector) -> F64 {
  @velocity.dot(direction) + @spin * @lever(direction)
}
