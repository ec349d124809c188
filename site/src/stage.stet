// The things on the screen that follow a round without affecting it.
import ./ball { Ball }
import ./ground { Spot }
import ./round { Round }
import ./vector { Vector }

// While the player aims, the ball sits to the left so that the way ahead is in view.
const aiming_lead = 0.2
const rolling_lead = 0.42

// `spots` outlines the ground, and `time` is in seconds.
pub data Stage { spots: List<Spot>, ball: Ball, focus: Vector, lead: F64, time: F64 = 0.0 }

pub fn Stage.new(round: Round) -> Stage {
  ground = round.hill.course().ground
  Stage {
    spots: ground.survey(-60.0, ground.length + 90.0, 0.25),
    ball: round.ball(),
    focus: round.ball().center,
    lead: aiming_lead,
  }
}

// The share of a gap that's closed in this time, by something that eases at this rate.
fn eased(rate: F64, seconds: F64) -> F64 { 1.0 - (-rate * seconds).exp() }

pub fn Stage.follow(edit self, round: Round, seconds: F64) {
  @time += seconds
  @ball = round.ball()
  lead = if round.phase is :aiming { aiming_lead } else { rolling_lead }
  @lead += (lead - @lead) * eased(2.5, seconds)
  @focus = @focus.toward(@ball.center, eased(3.0, seconds))
}
