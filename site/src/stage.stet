// The things on the screen that follow a round without affecting it.
import math { pi, tau }
import ./ball { Ball }
import ./camera { keeping_in_view }
import ./dust { Dust }
import ./ground { Ground, Spot }
import ./pebble { Pebble }
import ./round { Phase, Round, is_carried_back }
import ./vector { Vector, xy }

// While the player aims, the ball sits to the left so that the way ahead is in view.
const aiming_lead = 0.2
const rolling_lead = 0.42

const carrying_seconds = 1.3

// The beetle keeps her feet on the ground for this many ticks of a kick, and then flies after it.
const kicking_ticks = 60

// `flight` goes from 0, with her feet on the ball, to 1 in the air.
pub data Beetle { point: Vector, flight: F64 = 0.0 }

// A lost ball on its way back. `progress` goes from 0 to 1.
pub data Carry { from: Ball, progress: F64 = 0.0 }

// `spots` outlines the ground, `ball` is the ball as it's shown, and `time` is in seconds.
pub data Stage {
  spots: List<Spot>,
  ball: Ball,
  beetle: Beetle,
  focus: Vector,
  lead: F64 = aiming_lead,
  carry: Carry? = none,
  dust: Dust = Dust {},
  kicks_seen: Int = 0,
  time: F64 = 0.0,
}

pub fn Stage.new(round: Round) -> Stage {
  ground = round.hill.course().ground
  Stage {
    spots: ground.survey(-60.0, ground.length + 90.0, 0.25),
    ball: round.ball(),
    beetle: Beetle { point: stance(round.ball(), 0.0) },
    focus: round.ball().center,
    kicks_seen: round.kicks.size,
  }
}

// The share of a gap that's closed in this time, by something that eases at this rate.
fn eased(rate: F64, seconds: F64) -> F64 { 1.0 - (-rate * seconds).exp() }

// `wind_up` is the strength that's been chosen, from 0 to 1.
pub fn Stage.follow(edit self, round: Round, wind_up: F64, seconds: F64) {
  @time += seconds
  @dust.drift(seconds)
  @follow_ball(round, seconds)
  @follow_beetle(round.phase, wind_up, seconds)
  lead = if round.phase is :aiming and @carry is none { aiming_lead } else { rolling_lead }
  @lead += (lead - @lead) * eased(2.5, seconds)
  trailing = @focus.toward(@ball.center, eased(if @carry is none { 3.0 } else { 12.0 }, seconds))
  @focus = keeping_in_view(@ball.center, trailing, @lead)
}

fn Stage.follow_ball(edit self, round: Round, seconds: F64) {
  if round.kicks.size > @kicks_seen and round.kicks.last() is some(kick) {
    @kicks_seen = round.kicks.size
    if is_carried_back(round.hill, kick.ending) {
      @carry = Carry { from: turned_for(kick.roll.ball, round.held.pebble) }
    }
  }

  @ball = round.ball()
  carry = @carry.take() else return
  progress = carry.progress + seconds / carrying_seconds
  if progress < 1.0 and round.phase is not :rolling(_) {
    @ball = carried(carry.from, round.held, progress, round.hill.course().ground)
    @carry = Carry { ..carry, progress }
  }
}

// A ball that rolled away is repacked. This turns it so that the new pebble is where the old was.
fn turned_for(ball: Ball, pebble: Pebble) -> Ball {
  Ball { ..ball, pebble, turn: ball.turn + F64(ball.pebble.angle - pebble.angle).to_radians() }
}

// The ball partway through being flown from one place to another.
fn carried(from: Ball, to: Ball, progress: F64, ground: Ground) -> Ball {
  share = (1.0 - (pi * progress).cos()) / 2.0
  under = ground.at(from.under.distance + (to.under.distance - from.under.distance) * share)
  center = under.point + under.normal() + xy(0.0, 2.5 * (pi * progress).sin())
  unwinding = (from.turn - to.turn + pi).floor_mod(tau) - pi
  Ball { ..to, center, under, turn: to.turn + unwinding * (1.0 - share) }
}

fn Stage.follow_beetle(edit self, phase: Phase, wind_up: F64, seconds: F64) {
  center = @ball.center
  (goal, is_flying, rate) = match phase {
    :rolling(roll) if roll.ticks < kicking_ticks => (stance(roll.start, -0.6), false, 25.0)
    :rolling(_) => (center + xy(-2.0, 3.0 + 0.2 * (@time * 5.0).sin()), true, 3.5)
    _ if @carry is not none => (center + xy(0.0, 1.45), true, 40.0)
    :home => (center + xy(1.6 * (@time * 2.5).sin(), 2.4 + 0.4 * (@time * 5.0).sin()), true, 5.0)
    :aiming | :out_of_kicks => (stance(@ball, wind_up), false, 7.0)
  }

  @beetle.point = @beetle.point.toward(goal, eased(rate, seconds))
  flight = if is_flying or (goal - @beetle.point).length() > 1.0 { 1.0 } else { 0.0 }
  @beetle.flight += (flight - @beetle.flight) * eased(12.0, seconds)
}

// She stands on her head behind the ball, and folds up closer to it for a harder kick.
fn stance(ball: Ball, wind_up: F64) -> Vector {
  ball.under.point + ball.under.normal() * 0.86 - ball.under.tangent() * (2.05 - 0.36 * wind_up)
}
