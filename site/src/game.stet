// The state of the game, and what the player can do to it.
import ./ball { Strength, ticks_per_second }
import ./pebble { Degrees, Pebble, Percent }
import ./round { Round }
import ./stage { Stage }

const first_pebble = Pebble { offset: 100, angle: 300 }
const first_strength = 45

// A hidden tab gets no frames, so a longer gap than this many seconds counts as this one.
const longest_frame = 0.25

pub var round = Round(:first_rise, first_pebble)
pub var strength: Strength = first_strength
pub var stage = Stage(@round)

pub live is_aiming = @round.phase is :aiming

pub fn pack(offset: Percent, bearing: Degrees) {
  pebble = @round.held.pebble_at(offset, bearing)
  @round.pack(pebble)
}

pub fn set_strength(strength: Strength) {
  if @is_aiming { @strength = strength }
}

pub fn kick() { _ = @round.kick(@strength) }

// The ball moves in whole ticks, so a kick ends the same way at any frame rate.
task play {
  var last_frame = await Window.next_frame()
  var ticks_due = 0.0
  loop {
    now = await Window.next_frame()
    seconds = min((now - last_frame) / 1000.0, longest_frame)
    last_frame = now
    ticks_due += seconds * F64(ticks_per_second)
    while ticks_due >= 1.0 {
      if @round.phase is :rolling(_) { @round.advance() }
      ticks_due -= 1.0
    }

    @stage.follow(@round, F64(@strength) / 100.0, seconds)
  }
}
