import math { tau }
import ./ball { ticks_per_second }
import ./ground { Run, Surface }
import ./pebble { Pebble }
import ./vector { Vector }

// With the pebble right out, the weight is 0.39 from the center. When that's 30° round, it's 0.195
// ahead, and so is the contact point on a slope whose sine is 0.195.
const matching_degrees = 11.245

fn incline(degrees: F64, surface: Surface) -> Ground {
  Ground([Run { length: 1.0, degrees, surface }])
}

fn on_incline(degrees: F64, pebble: Pebble, surface: Surface = :earth) -> Ball {
  Ball.resting_on(incline(degrees, surface).at(0.0), pebble)
}

// Tries to park a ball on the incline that it's on.
fn park_here(ball: Ball) -> Parked? {
  park(ball, incline(ball.under.slope.to_degrees(), ball.under.surface))
}

fn balanced(surface: Surface = :earth) -> Ball {
  on_incline(matching_degrees, Pebble { offset: 100, angle: 150 }, surface: surface)
}

test "a ball parks on a slope when its weight is over the contact point" {
  ball = balanced()
  expect (ball.center + ball.weight_offset()).x.is_near(ball.under.point.x, 1e-4)
  expect park_here(ball) is not none
}

test "a still ball isn't parked with its weight to either side" {
  expect park_here(on_incline(matching_degrees, Pebble { offset: 100, angle: each(147, 153, 210) }))
    is none
}

test "a ball that's balanced with its pebble high isn't parked, since it would topple" {
  ball = on_incline(matching_degrees, Pebble { offset: 100, angle: each(29, 31) })
  expect is_poised(ball) and park_here(ball) is none
}

test "a balanced ball isn't parked on ground that's too slippery" {
  expect is_balanced(balanced(surface: :clay))
  expect park_here(balanced(surface: :clay)) is none
}

test "wet clay has grip up to 4°, uphill or down" {
  sign = each(1.0, -1.0)
  expect has_grip(Spot { slope: (sign * 3.9).to_radians(), surface: :clay })
  expect not has_grip(Spot { slope: (sign * 4.1).to_radians(), surface: :clay })
}

test "a ball isn't parked in the air, or as it passes through balance" {
  ball = balanced()
  expect park_here(Ball { ..ball, center: ball.center + Vector { y: 0.1 } }) is none
  expect park_here(Ball { ..ball, spin: -0.5 }) is none
  expect park_here(Ball { ..ball, velocity: Vector { x: 0.5 } }) is none
}

test "a plain ball parks only on the level" {
  expect park_here(on_incline(0.0, Pebble {})) is not none
  expect park_here(on_incline(each(1.0, -1.0, 12.0), Pebble {})) is none
}

test "perches come once in each turn of the ball" {
  ground = Ground([Run { length: 15.0, degrees: matching_degrees }])
  found = perches(Ball.resting_on(ground.at(0.0), Pebble { offset: 100, angle: 90 }), ground)
  expect found.size == 3
  for i, perch in found {
    expect perch.holds and perch.spot.distance.is_near(tau / 6.0 + F64(i) * tau, 0.005)
  }
}

test "there are no perches on a steep slope, and those on clay don't hold" {
  pebble = Pebble { offset: 100, angle: 90 }
  steep = Ground([Run { length: 15.0, degrees: 24.0 }])
  expect perches(Ball.resting_on(steep.at(0.0), pebble), steep).is_empty()
  wet = Ground([Run { length: 15.0, degrees: 10.0, surface: :clay }])
  holding = perches(Ball.resting_on(wet.at(0.0), pebble), wet).map(perch => perch.holds)
  expect holding == [false, false, false]
}

test "a ball that's rolled gently round a bend settles on the perch that was foretold" {
  ground = Ground([Run { length: 1.0, degrees: 0.0 }, Run { length: 20.0, degrees: 10.0 }])
  start = Ball.resting_on(ground.at(0.0), Pebble { offset: 100, angle: 90 })
  var ball = start.kicked(25)
  for _ in 0..20 * ticks_per_second { ball = ball.advanced(ground) }
  expect park(ball, ground) is not none
  expect ball.under.distance.is_near(perches(start, ground)[1].spot.distance, 0.03)
}
