import ./hills { Hill }
import ./pebble { Pebble }

fn landings(pebble: Pebble) -> Int {
  course = Hill.first_rise.course()
  var ball = Ball.resting_on(course.foot(), pebble).kicked(100)
  var count = 0
  for _ in 0..480 {
    next = ball.advanced(course.ground)
    if landing(ball, next) is not none { count += 1 }
    ball = next
  }

  count
}

test "a ball that hops lands with a jolt, and one that rolls doesn't" {
  expect 1 <= landings(Pebble { offset: 100, angle: 180 }) <= 10
  expect landings(Pebble {}) == 0
}

test "dust rises and then clears" {
  var dust = Dust {}
  dust.raise(Ball.resting_on(Hill.dunes.course().foot(), Pebble {}), 5)
  before = dust.puffs[0].point
  dust.drift(0.5)
  expect dust.puffs.size == 5 and dust.puffs.all(puff => puff.point.y > before.y)
  dust.drift(0.5)
  expect dust.puffs.is_empty()
}
