// A climb that's over or between kicks, playing itself again from the foot.
import ./ball { Strength }
import ./climb { climb_of, go_alike, tells_of }
import ./round { Round }

// Each kick's settings are shown for this long before it's made.
const aiming_seconds = 1.0

// `whole` is the climb as it was left, and `round` is as far as it has got again. `index` is that
// of the kick whose settings are shown, and `waited` is the seconds for which they have been.
pub type Replay {
  pub readonly whole: Round,
  pub readonly round: Round,
  pub readonly index: Int = 0,
  waited: F64 = 0.0,
}
  claim (@whole.is_over() or @whole.is_between_kicks()) and 0 <= @index < @whole.kicks.size

  // Every kick is made as it was in the climb, and there are no others.
  claim tells_of(climb_of(@whole), @round)

  // The settings that are shown are those of the kick that has just been made, or else the next.
  claim @index == 9 - @round.kicks_left
    or (@index == @round.kicks.size
      and @round.phase is :aiming
      and @round.held.pebble == @whole.kicks[@index].roll.start.pebble)

pub fn Replay.new(whole: Round) -> Replay {
  require whole.is_over() or whole.is_between_kicks()
  claim identical(result.whole, whole) and result.round.kicks_left == 10

  Replay { whole, round: Round(whole.hill, whole.kicks[0].roll.start.pebble) }
}

pub fn Replay.strength(self) -> Strength { @whole.kicks[@index].roll.strength }

pub fn Replay.is_finished(self) -> Bool { @round.kicks.size == @whole.kicks.size }

// Lets time pass between kicks. Returns true if the next one is made.
pub fn Replay.wait(edit self, seconds: F64) -> Bool {
  claim identical(@whole, old @whole)

  if @round.phase is not :aiming or @is_finished() { return false }
  if @index < @round.kicks.size {
    @index = @round.kicks.size
    @round.pack(@whole.kicks[@index].roll.start.pebble)
    @waited = 0.0
    return false
  }

  // The kicks so far went as they did before, so the ball is where this one was made from.
  proof go_alike(climb_of(@whole), @round, @whole, @index)

  @waited += seconds
  @waited >= aiming_seconds and @round.kick(@strength())
}

// Moves a rolling ball on by one tick.
pub fn Replay.advance(edit self) {
  claim identical(@whole, old @whole)

  @round.advance()
}

pub fn Replay.skip_to_end(edit self) {
  claim identical(@round, old @whole) and identical(@whole, old @whole)

  @round = @whole
  @index = @whole.kicks.size - 1
}

// Each kick that has been watched went as it did in the climb, and the two end together.
pub proof fn is_faithful(replay: Replay) {
  claim every i, kick in replay.round.kicks { identical(kick, replay.whole.kicks[i]) }
  claim replay.round.is_over() == (replay.is_finished() and replay.whole.is_over())
  claim if replay.is_finished() {
    identical(replay.round.kicks, replay.whole.kicks)
      and identical(replay.round.phase, replay.whole.phase)
  }

  go_alike(climb_of(replay.whole), replay.round, replay.whole, replay.round.kicks.size)
}
