// When a rolling ball gets a look, to see whether it has parked. A look plays ten seconds ahead, so
// there can't be one at every tick.
import ./ball { Ball, ticks_per_second }
import ./ground { Ground }
import ./parking { Parked, is_creeping_off_grip, is_on_edge_of_grip, is_poised, park, would_stay }

const quarter_second = ticks_per_second / 4

// The three reasons for a look, which README.md's rule on parking gives in this order.
pub type Look = after_a_pause | by_the_clay | last

// Each count belongs to one kind of look, and only its own method below changes it.
pub type Settling { pub readonly pause_ticks: Int = 0, pub readonly clay_wait_ticks: Int = 0 }
  claim @clay_wait_ticks >= 0

pub fn Settling.new() -> Settling { Settling {} }

// Counts one tick of a kick that has `ticks_left` to go, and returns the look that's due, if any.
pub fn Settling.count(edit self, ball: Ball, ground: Ground, ticks_left: Int) -> Look? {
  poised = is_poised(ball)
  has_paused = @count_pause(ball, ground, poised)
  has_waited = @count_clay_wait(ball, ground, poised)
  if has_paused { return :after_a_pause }

  // A ball may come to rest only just in time.
  if ticks_left <= 0 { return :last }
  if has_waited { :by_the_clay } else { none }
}

// A ball pauses while it's poised, and isn't creeping toward the clay. Returns true after each
// quarter of a second of that.
fn Settling.count_pause(edit self, ball: Ball, ground: Ground, poised: Bool) -> Bool {
  is_pausing = poised and not is_creeping_off_grip(ball, ground)
  @pause_ticks = if is_pausing { @pause_ticks + 1 } else { 0 }
  is_pausing and @pause_ticks % quarter_second == 0
}

// A ball that rests by the clay may never pause, so this counts whenever it's poised at all, or on
// the clay's edge. After a quarter of a second, it returns true as soon as the ball is poised, and
// begins again. Away from the clay that's just when the ball has paused.
fn Settling.count_clay_wait(edit self, ball: Ball, ground: Ground, poised: Bool) -> Bool {
  is_waiting = poised or is_on_edge_of_grip(ball, ground)
  ticks = if is_waiting { @clay_wait_ticks + 1 } else { 0 }
  has_waited = ticks >= quarter_second and poised
  @clay_wait_ticks = if has_waited { 0 } else { ticks }
  has_waited
}

// A ball by the clay also has to stay for the rest of its kick.
pub fn Look.try_to_park(self, ball: Ball, ground: Ground, ticks_left: Int) -> Parked? {
  if self is :by_the_clay and not would_stay(ball, ground, ticks_left) { return none }
  park(ball, ground)
}
