// The dust that a landing or a skid throws up.
import ./ball { Ball }
import ./ground { Surface }
import ./noise { noise }
import ./vector { Vector, xy }

// A change of speed in one tick that's more than this is a landing.
const least_jolt = 1.2
const least_skid = 1.5
const lifetime = 0.7

// `faded` goes from 0 to 1 over its life.
pub data Puff { point: Vector, velocity: Vector, surface: Surface, faded: F64 = 0.0 }

pub data Dust { puffs: List<Puff> = [], made: Int = 0 }

// How hard the ball landed between one tick and the next, if it did.
pub fn landing(before: Ball, after: Ball) -> F64? {
  jolt = (after.velocity - before.velocity).length()
  if jolt > least_jolt { jolt } else { none }
}

pub fn is_skidding(ball: Ball) -> Bool { ball.is_touching() and ball.skid().abs() > least_skid }

pub fn Dust.raise(edit self, ball: Ball, count: Int) {
  for _ in 0..count {
    @made += 1
    along = ball.under.tangent() * (5.0 * (noise(@made, 1) - 0.5) + 0.4 * ball.skid())
    velocity = along + xy(0.0, 0.5 + 2.5 * noise(@made, 2))
    @puffs.push(Puff { point: ball.under.point, velocity, surface: ball.under.surface })
  }
}

pub fn Dust.drift(edit self, seconds: F64) {
  for edit puff in @puffs {
    puff.point += puff.velocity * (seconds * (1.0 - puff.faded))
    puff.faded += seconds / lifetime
  }

  @puffs.retain(puff => puff.faded < 1.0)
}
