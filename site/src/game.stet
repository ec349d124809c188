// The round that's on the screen, and the player's moves: starting a hill, aiming and kicking.
import ./ball { Strength }
import ./climb { climb_of }
import ./frame_loop
import ./hills { Hill }
import ./open_tracing
import ./other_tabs
import ./pebble { Degrees, Pebble, Percent }
import ./pull_input
import ./referee
import ./sound
import ./watching

const first_strength = 55

pub var chosen_strength: Strength = last_strength()

// This is the player's own round, unless they're watching one.
pub live round = watching.replay?.round else referee.round

// The player's own round waits behind a climb that's watched, or the tracing so far.
live is_set_aside = watching.is_on or open_tracing.which == some(:so_far)
pub live is_aiming = not @is_set_aside and referee.round.phase is :aiming

// A pull sets the strength while it lasts, and leaves it as it was if it's given up.
pub live strength: Strength =
  watching.replay?.strength() else pull_input.strength else @chosen_strength

pub fn start(hill: Hill) {
  if referee.start(hill) { reset_for_new_round() }
}

pub fn give_up_for(hill: Hill) {
  referee.give_up_for(hill)
  reset_for_new_round()
}

fn last_strength() -> Strength {
  climb_of(referee.round).shots.last()?.strength else first_strength
}

// The referee has put a different round in play, so all that belonged to the last one goes.
pub fn reset_for_new_round() {
  if not watching.is_on { frame_loop.reset_stage() }
  @chosen_strength = last_strength()
  pull_input.cancel()
  open_tracing.forget_own()
}

pub fn pack(offset: Percent, bearing: Degrees) {
  claim if old watching.replay is not none or old open_tracing.which == some(:so_far) {
    referee.pack never called
  }

  if @is_set_aside { return }
  referee.pack(referee.round.held.pebble_at(offset, bearing))
}

pub fn set_strength(strength: Strength) {
  claim if old open_tracing.which == some(:so_far) { @chosen_strength == old @chosen_strength }

  if @is_aiming and pull_input.strength is none { @chosen_strength = strength }
}

pub fn kick() {
  claim if old watching.replay is not none or old open_tracing.which == some(:so_far) {
    referee.kick never called
  }

  claim before referee.kick(_) { last referee.catch_up returned false }

  if @is_set_aside { return }

  // A tab that was frozen may not have heard of a kick, and has aimed from the wrong place.
  if other_tabs.catch_up() or not referee.kick(@strength) { return }
  sound.wake()
  @chosen_strength = @strength
  frame_loop.show_kick()
}
