// One try at a hill: ten kicks, with the pebble packed anew between them.
import ./ball { Ball, Strength }
import ./hills { Hill }
import ./parking { has_grip, is_balanced, stays_put }
import ./pebble { Pebble }
import ./roll { Ending, Roll, is_undisturbed, stays_ended }

pub const kicks_allowed = 10

pub type Phase = aiming | rolling(Roll) | home | out_of_kicks

// A kick that's over.
pub data Kick { roll: Roll, ending: Ending }

// `held` is the ball between kicks. The beetle holds it, since a pebble that's moved unbalances it.
pub type Round {
  pub readonly hill: Hill,
  pub readonly held: Ball,
  pub readonly phase: Phase = :aiming,
  pub readonly kicks_left: Int = kicks_allowed,
  pub readonly kicks: List<Kick> = [],
}
  // Each of the ten attempts is unused, or else accounts for exactly one kick.
  claim @kicks_left >= 0
  claim @kicks_left + @kicks.size + (if @phase is :rolling(_) { 1 } else { 0 }) == 10

  // The player is never asked to aim with no kick left, or stopped while there is one.
  claim if @phase is :aiming { @kicks_left > 0 }
  claim if @phase is :out_of_kicks { @kicks_left == 0 }

  // A rolling ball is the one that was held, and has the pebble that was packed.
  claim if @phase is :rolling(roll) {
    identical(roll.start, @held) and roll.ball.pebble == @held.pebble
  }

  // A hill is won exactly when the last kick parked the ball in the hollow.
  claim (@phase is :home) == (@kicks.last() is some(kick) and is_home(@hill, kick.ending))

  // No kick follows one that won.
  claim every i, kick in @kicks {
    if is_home(@hill, kick.ending) { i == @kicks.size - 1 }
  }

  // The first kick is made from the foot, and each later one from where the last left the ball.
  claim is_placed_after(@held, @kicks.last(), @hill)
  claim every i, kick in @kicks { is_placed_after(kick.roll.start, @kicks.get(i - 1), @hill) }

  // No kick is ever made from past the hollow.
  claim not (@held.under.distance > @hill.course().hollow_to)
  claim every kick in @kicks {
    not (kick.roll.start.under.distance > @hill.course().hollow_to)
  }

  // Whenever its ticks came, and whatever was done between them, a kick has gone as it would alone.
  claim if @phase is :rolling(roll) { is_undisturbed(roll, none, @hill.course()) }
  claim every kick in @kicks { is_undisturbed(kick.roll, kick.ending, @hill.course()) }

  // Each kick's path goes all the way to where the pebble ended up.
  claim every kick in @kicks {
    identical(kick.roll.path.last(), some(kick.roll.ball.pebble_point()))
  }

  // No kick is said to have parked a ball that would then topple or creep away.
  claim every kick in @kicks {
    if kick.ending is :parked(parked) { stays_put(parked.ball, @hill.course().ground) }
  }

  // Nobody wins with a ball that's off balance, slipping, about to leave or outside the hollow.
  claim if @phase is :home {
    is_balanced(@held)
      and has_grip(@held.under)
      and stays_put(@held, @hill.course().ground)
      and @hill.course().hollow_from <= @held.under.distance <= @hill.course().hollow_to
  }

// Whether a ball is where this kick should leave it, or with none, where a round begins.
spec fn is_placed_after(ball: Ball, last: Kick?, hill: Hill) -> Bool {
  at_foot = Ball.resting_on(hill.course().foot(), ball.pebble)
  kick = last else return identical(ball, at_foot)
  place = match kick.ending {
    :parked(_) if kick.roll.ball.under.distance > hill.course().hollow_to => kick.roll.start
    :parked(_) => kick.roll.ball
    :rolled_away => at_foot
    :overshot | :restless => kick.roll.start
  }

  // The pebble may have been packed anew since.
  identical(ball, Ball { ..place, pebble: ball.pebble })
}

pub fn Round.new(hill: Hill, pebble: Pebble) -> Round {
  claim result.hill == hill and result.kicks_left == 10 and result.phase is :aiming

  Round { hill, held: Ball.resting_on(hill.course().foot(), pebble) }
}

pub fn is_home(hill: Hill, ending: Ending) -> Bool {
  ending is :parked(parked) and hill.course().is_in_hollow(parked.ball.under)
}

// Whether the beetle has to fetch the ball, which she leaves only if it parked where it's of use.
pub fn is_carried_back(hill: Hill, ending: Ending) -> Bool {
  :parked(parked) = ending else return true
  hill.course().is_past_hollow(parked.ball.under)
}

// The ball as it is now.
pub fn Round.ball(self) -> Ball {
  if @phase is :rolling(roll) { roll.ball } else { @held }
}

pub fn Round.is_over(self) -> Bool { @phase is :home | :out_of_kicks }

pub fn Round.is_under_way(self) -> Bool { @kicks_left < kicks_allowed and not @is_over() }

// Whether a kick has ended, and the next is being aimed.
pub fn Round.is_between_kicks(self) -> Bool {
  // The list then has every kick that has been spent, so a tracing of it leaves none out.
  claim if result { 1 <= @kicks.size <= 9 and @kicks.size == 10 - @kicks_left }

  @phase is :aiming and not @kicks.is_empty()
}

// Moves the pebble, unless the ball is rolling or the round is over.
pub fn Round.pack(edit self, pebble: Pebble) {
  claim if old @phase is :aiming {
    identical(self, Round { ..old self, held: Ball { ..old @held, pebble } })
  } else {
    identical(self, old self)
  }

  if @phase is :aiming { @held.pebble = pebble }
}

// Returns false if it isn't the time for a kick.
pub fn Round.kick(edit self, strength: Strength) -> Bool {
  claim result == (old @phase is :aiming)
  claim if not result { identical(self, old self) }
  claim if result {
    @kicks_left == old @kicks_left - 1
      and @phase is :rolling(roll)
      and roll.strength == strength
      and identical(roll.start, old @held)
  }

  if @phase is not :aiming { return false }
  @kicks_left -= 1
  @phase = :rolling(Roll(@held, strength))
  true
}

// Moves a rolling ball on by one tick.
pub fn Round.advance(edit self) {
  claim @kicks_left == old @kicks_left and @hill == old @hill
  claim keeps_pebble(old self, self)
  claim if old @phase is not :rolling(_) { identical(self, old self) }

  // Every kick ends, since its ticks count up to a limit.
  claim if @phase is :rolling(roll) and old @phase is :rolling(before) {
    roll.ticks == before.ticks + 1 and roll.ticks < 4800
  }

  // The kick that ends is the one that's added to the list.
  claim if old @phase is :rolling(before) and @phase is not :rolling(_) {
    @kicks.last() is some(kick)
      and identical(kick.roll.start, before.start)
      and kick.roll.strength == before.strength
  }

  // A kick gains ground only by parking.
  claim (is_balanced(@held) and has_grip(@held.under))
    or identical(@held.under, old @held.under)
    or identical(@held.under, @hill.course().foot())

  if edit @phase is :rolling(roll) and roll.advance(@hill.course()) is some(ending) {
    kick = Kick { roll, ending }
    @held = left_by(kick, @hill)
    @phase = if is_home(@hill, ending) {
      :home
    } else if @kicks_left == 0 {
      :out_of_kicks
    } else {
      :aiming
    }

    @kicks.push(kick)
  }
}

// The pebble hasn't moved in the ball. Once a ball has rolled away, the controls show its pebble as
// they did at that kick.
pub spec fn keeps_pebble(before: Round, after: Round) -> Bool {
  has_ended = before.phase is :rolling(_) and after.phase is not :rolling(_)
  if has_ended and after.kicks.last()?.ending is some(:rolled_away) {
    after.held.pebble.offset == before.held.pebble.offset
      and after.held.pebble_bearing() == before.held.pebble_bearing()
  } else {
    after.ball().pebble == before.ball().pebble
  }
}

// Plays a rolling ball to its end at once.
pub fn Round.finish_kick(edit self) {
  claim @phase is not :rolling(_) and is_later(self, old self)

  while @phase is :rolling(_) {
    invariant is_later(self, old self)

    @advance()
  }
}

// The same kicks have been made, though the last has rolled on, and may have ended.
pub spec fn is_later(round: Round, earlier: Round) -> Bool {
  :rolling(before) = earlier.phase else return identical(round, earlier)
  count = earlier.kicks.size
  if round.hill != earlier.hill or round.kicks_left != earlier.kicks_left { return false }
  roll = if round.phase is :rolling(now) { now } else { round.kicks[count].roll }
  identical(roll.start, before.start)
    and roll.strength == before.strength
    and every i in 0..count { identical(round.kicks[i], earlier.kicks[i]) }
}

// Where the next kick starts. A ball that's carried back goes to the foot if it went that way, and
// otherwise to where it was kicked.
fn left_by(kick: Kick, hill: Hill) -> Ball {
  claim is_carried_back(hill, kick.ending) or (is_balanced(result) and has_grip(result.under))
  claim hill.course().is_past_hollow(kick.roll.start.under)
    or not hill.course().is_past_hollow(result.under)

  prove not hill.course().is_past_hollow(hill.course().foot()) by { cases hill }

  start = kick.roll.start
  match kick.ending {
    :parked(parked) => if is_carried_back(hill, kick.ending) { start } else { parked.ball }

    // It's a ball that hasn't turned, as on a fresh climb. The controls set whole degrees, so any
    // fraction of one that was left over would change every later kick.
    :rolled_away => {
      fresh = Ball.resting_on(hill.course().foot(), start.pebble)
      Ball { ..fresh, pebble: fresh.pebble_at(start.pebble.offset, start.pebble_bearing()) }
    }
    :overshot | :restless => start
  }
}

// In any two rounds, and so at any frame rates, the same kick has the same path and the same end.
pub proof fn the_same_kick_ends_the_same_way(one: Round, i: Int, other: Round, j: Int) {
  require 0 <= i < one.kicks.size and 0 <= j < other.kicks.size and one.hill == other.hill

  spec a = one.kicks[i].roll
  spec b = other.kicks[j].roll

  require identical(a.start, b.start) and a.strength == b.strength

  claim identical(one.kicks[i], other.kicks[j])

  stays_ended(a.start, a.strength, one.hill.course(), min(a.ticks, b.ticks), max(a.ticks, b.ticks))
}
