import math { pi }
import ./ground { Run, Surface }

fn incline(degrees: F64, surface: Surface = :earth) -> Ground {
  Ground([Run { length: 100.0, degrees, surface }])
}

fn placed(ground: Ground, pebble: Pebble) -> Ball { Ball.resting_on(ground.at(0.0), pebble) }

// The ball at each tick for this many seconds.
fn film(start: Ball, ground: Ground, seconds: Int) -> List<Ball> {
  var frames: List<Ball> = [start]
  for i in 0..seconds * ticks_per_second { frames.push(frames[i].advanced(ground)) }
  frames
}

// The ball's energy, as the height to which it could lift the ball.
fn energy(ball: Ball) -> F64 {
  motion = ball.velocity.dot(ball.velocity) + ball.pebble.inertia() * ball.spin * ball.spin
  motion / 2.0 / gravity + ball.center.y + ball.weight_offset().y
}

// An independent model: Lagrange's equation for a ball that rolls on an incline without a skid.
// Returns how far it has rolled after two seconds.
fn rolled_by_lagrange(start: Ball) -> F64 {
  (slope, e) = (start.under.slope, start.pebble.eccentricity())
  var rolled = 0.0, spin = start.spin
  for _ in 0..20_000 {
    angle = F64(start.pebble.angle) * pi / 180.0 + rolled
    inertia = start.pebble.inertia() + 1.0 + e * e + 2.0 * e * (angle + slope).cos()
    torque = gravity * (e * angle.sin() - slope.sin())
      + e * (angle + slope).sin() * spin * spin
      - spin.sign() * min(0.09 * gravity, 4.2 * spin.abs())
    spin += torque / inertia * 0.0001
    rolled += spin * 0.0001
  }

  rolled
}

test "a gentle kick rolls the ball as Lagrange's equation says" {
  ground = incline(each(0.0, 8.0))
  start = placed(ground, Pebble { offset: each(0, 50, 100), angle: each(90, 180, 300) }).kicked(8)
  end = film(start, ground, 2).last() else panic("no frames")
  expect end.under.distance.is_near(rolled_by_lagrange(start), 0.1)
  expect end.turn.is_near(end.under.distance, 0.02)
}

test "a kick's energy depends only on its strength" (pebble: Pebble, strength: Strength) {
  ball = placed(incline(12.0), pebble)
  kicked = ball.kicked(strength)
  expect (energy(kicked) - energy(ball)).is_near(0.075 * F64(strength), 1e-9)
  expect kicked.skid().abs() < 1e-9
  expect kicked.velocity.x > 0.0
}

test "the ball never gains energy or sinks into the ground" (
  pebble: Pebble,
  strength: Strength,
  surface: Surface,
) {
  ground = Ground([
    Run { length: 3.0, degrees: 10.0, surface },
    Run { length: 2.0, degrees: 35.0, surface },
    Run { length: 2.0, degrees: -25.0 },
    Run { length: 50.0, degrees: 20.0, surface },
  ])
  start = placed(ground, pebble).kicked(strength)
  var least = energy(start)
  for ball in film(start, ground, 3) {
    expect energy(ball) <= least + 0.03
    expect ball.gap() > -1e-9
    least = min(least, energy(ball))
  }
}

test "a hard kick makes a lopsided ball hop, but not a plain one" {
  ground = incline(10.0)
  plain = film(placed(ground, Pebble {}).kicked(100), ground, 2)
  lopsided = film(placed(ground, Pebble { offset: 100, angle: 180 }).kicked(100), ground, 2)
  expect plain.all(ball => ball.is_touching())
  expect lopsided.any(ball => ball.gap() > 0.2)
}

test "a lopsided ball speeds up on level ground as its pebble comes down" {
  ground = incline(0.0)
  frames = film(placed(ground, Pebble { offset: 100, angle: 0 }).kicked(5), ground, 2)
  expect frames.any(ball => ball.spin > 2.0 * frames[0].spin)
}

test "on wet clay the ball skids, and on earth it rolls" {
  surface = each(Surface.clay, Surface.earth)
  ground = incline(20.0, surface: surface)
  end = film(placed(ground, Pebble {}), ground, 1).last() else panic("no frames")
  expect (end.skid() < -1.0) == (surface == :clay)
  expect (end.skid().abs() < 1e-6) == (surface == :earth)
}

test "the pebble's bearing goes round with the ball" {
  ball = Ball { ..placed(incline(0.0), Pebble { offset: 50, angle: 30 }), turn: -pi / 2.0 }
  expect ball.pebble_bearing() == 300
  expect ball.pebble_at(100, 180) == Pebble { offset: 100, angle: 270 }
}
