// A climb that's over, playing itself again from the foot.
import ./ball { Strength }
import ./round { Round }

// Each kick's settings are shown for this long before it's made.
const aiming_seconds = 1.0

// `whole` is the climb as it ended, and `round` is as far as it has got again. `index` is that of
// the kick whose settings are shown, and `waited` is the seconds for which they have been.
pub type Replay {
  pub readonly whole: Round,
  pub readonly round: Round,
  pub readonly index: Int = 0,
  waited: F64 = 0.0,
}

pub fn Replay.new(whole: Round) -> Replay {
  require whole.is_over()

  Replay { whole, round: Round(whole.hill, whole.kicks[0].roll.start.pebble) }
}

pub fn Replay.strength(self) -> Strength { @whole.kicks[@index].roll.strength }

// Lets time pass between kicks. Returns true if the next one is made.
pub fn Replay.wait(edit self, seconds: F64) -> Bool {
  if @round.phase is not :aiming { return false }
  if @index < @round.kicks.size {
    @index = @round.kicks.size
    @round.pack(@whole.kicks[@index].roll.start.pebble)
    @waited = 0.0
    return false
  }

  @waited += seconds
  @waited >= aiming_seconds and @round.kick(@strength())
}

// Moves a rolling ball on by one tick.
pub fn Replay.advance(edit self) { @round.advance() }

pub fn Replay.skip_to_end(edit self) {
  @round = @whole
  @index = @whole.kicks.size - 1
}
