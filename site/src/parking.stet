// When a ball counts as parked, and where it could be.
import ./ball { Ball, ticks_per_second }
import ./ground { Ground, Spot }

// How far the weight may be to either side of the contact point, in ball radii.
pub const balance_tolerance = 0.01

// A ball whose speed and spin are both under this is still.
const still_speed = 0.1

// A parked ball has to stay within this many radii of its place, for this long.
const staying_room = 0.5
const staying_ticks = 10 * ticks_per_second

// About the furthest that a balanced ball still has to roll, and a lean at which it has arrived.
const last_creep = 0.12
const no_lean = 0.0001

// A ball that rests against the clay jitters across its edge by less than this.
const edge_reach = 0.03

// How far the center of mass is ahead of the contact point, measured on the level. On a slope, the
// contact point is ahead of the ball's center by the slope's sine.
pub fn lean(ball: Ball) -> F64 { ball.weight_offset().x - ball.under.slope.sin() }

pub fn is_balanced(ball: Ball) -> Bool {
  ball.is_touching() and lean(ball).abs() <= balance_tolerance
}

// Whether friction can match the pull down the slope.
pub fn has_grip(spot: Spot) -> Bool {
  spot.slope.sin().abs() <= spot.surface.grip * spot.slope.cos()
}

fn is_still(ball: Ball) -> Bool {
  ball.velocity.length() <= still_speed and ball.spin.abs() <= still_speed
}

// Whether the ball looks parked at this instant, as one that's about to topple can too.
pub fn is_poised(ball: Ball) -> Bool {
  is_balanced(ball) and has_grip(ball.under) and is_still(ball)
}

// Where the game's own motion takes a ball that nobody touches.
spec fn left_alone(ball: Ball, ground: Ground, ticks: Int) -> Ball {
  if ticks <= 0 { ball } else { left_alone(ball, ground, ticks - 1).advanced(ground) }
}

// Left alone for this many ticks, the ball never gets more than half its radius from where it is.
pub spec fn stays_for(ball: Ball, ground: Ground, duration: Int) -> Bool {
  every ticks in 1..=duration {
    (left_alone(ball, ground, ticks).center - ball.center).length() <= 0.5
  }
}

pub spec fn stays_put(ball: Ball, ground: Ground) -> Bool {
  stays_for(ball, ground, 10 * ticks_per_second)
}

// Lets a copy of the ball go on, to see what it would do.
pub fn would_stay(ball: Ball, ground: Ground, duration: Int) -> Bool {
  claim result == stays_for(ball, ground, duration)

  var later = ball
  for done in 0..duration {
    later = later.advanced(ground)
    prove identical(later, left_alone(ball, ground, done + 1))
    is_near = (later.center - ball.center).length() <= staying_room
    if not is_near { return false }
  }

  true
}

// A parked ball. Only `park` makes one, and its claims are the rule of parking.
pub type Parked { pub readonly ball: Ball }
  claim @ball.is_touching()
  claim (@ball.weight_offset().x - @ball.under.slope.sin()).abs() <= 0.01
  claim @ball.under.slope.sin().abs() <= @ball.under.surface.grip * @ball.under.slope.cos()

// For a ball that's poised, this plays up to ten seconds ahead, so it's too slow for every tick.
pub fn park(ball: Ball, ground: Ground) -> Parked? {
  claim (result is not none)
    == (is_balanced(ball) and has_grip(ball.under) and is_still(ball) and stays_put(ball, ground))
  claim if result is some(parked) { identical(parked.ball, ball) }

  if is_poised(ball) and would_stay(ball, ground, staying_ticks) { Parked { ball } } else { none }
}

// No ball is left hanging on a slope that its weight couldn't hold. These sines are those of about
// 24° and 0.6°.
pub proof fn parks_only_where_the_pebble_could_hold_it(parked: Parked) {
  spec steepness = parked.ball.under.slope.sin().abs()
  claim steepness <= 0.41
  claim if parked.ball.pebble.offset == 0 { steepness <= 0.011 }

  ball = parked.ball
  balances_within(ball.heavy_side().x, ball.pebble.eccentricity(), ball.under.slope.sin())
}

proof fn balances_within(side: F64, eccentricity: F64, sine: F64) {
  require side.is_nan() or side.abs() <= 1.0
  require 0.0 <= eccentricity <= 0.395
  require (side * eccentricity - sine).abs() <= 0.01
  claim sine.abs() <= 0.41
  claim if eccentricity == 0.0 { sine.abs() <= 0.011 }
}

// A ball that's within the tolerance still has a hair's breadth to roll, which may take it onto
// ground that has no grip.
pub fn is_creeping_off_grip(ball: Ball, ground: Ground) -> Bool {
  lean(ball).abs() > no_lean
    and not has_grip(ground.at(ball.under.distance + last_creep * lean(ball).sign()))
}

// A ball that leans on the clay from here slips back off it again and again, and so has grip at
// some ticks and none at others.
pub fn is_on_edge_of_grip(ball: Ball, ground: Ground) -> Bool {
  distance = ball.under.distance
  has_grip(ground.at(distance - edge_reach)) != has_grip(ground.at(distance + edge_reach))
}

// A place where the ball would rock back into balance, and whether the ground could hold it there.
pub data Perch { spot: Spot, holds: Bool }

// The perches along the whole hill, for a ball that rolls to them without a hop or a skid.
pub fn perches(ball: Ball, ground: Ground) -> List<Perch> {
  spots = ground.survey(0.0, ground.length, 0.1)
  leans = spots.map(spot => lean(rolled_to(ball, spot)))
  var found = List<Perch>()
  for i in 1..spots.size {
    // The ball tips forward before a perch, and backward after it.
    if leans[i - 1] > 0.0 >= leans[i] {
      share = leans[i - 1] / (leans[i - 1] - leans[i])
      spot = ground.at(spots[i - 1].distance + share * (spots[i].distance - spots[i - 1].distance))
      found.push(Perch { spot, holds: has_grip(spot) })
    }
  }

  found
}

// The ball turns a radian for each radius that it rolls, less any bend in the ground on the way.
fn rolled_to(ball: Ball, spot: Spot) -> Ball {
  turn = ball.turn + (spot.distance - ball.under.distance) - (spot.slope - ball.under.slope)
  Ball { ..Ball.resting_on(spot, ball.pebble), turn }
}
