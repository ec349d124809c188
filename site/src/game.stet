// What the player can do, and the state that surrounds the referee's round.
import router
import storage
import ./ball { Strength }
import ./climb { climb_of }
import ./frame_loop
import ./hills { Hill }
import ./keeper
import ./open_tracing
import ./pebble { Degrees, Pebble, Percent }
import ./pull_input
import ./referee
import ./sound
import ./watching

const first_strength = 55

pub var chosen_strength: Strength = last_strength()

// The round that's on the screen.
pub live round = watching.replay?.round else referee.round

// The player's own round waits behind a climb that's watched, or the tracing so far.
live is_set_aside = watching.is_on or open_tracing.which == some(:so_far)
pub live is_aiming = not @is_set_aside and referee.round.phase is :aiming

// A pull sets the strength while it lasts, and leaves it as it was if it's given up.
pub live strength: Strength =
  watching.replay?.strength() else pull_input.strength else @chosen_strength

pub fn start(hill: Hill) {
  if referee.start(hill) { set_the_stage() }
}

pub fn give_up_for(hill: Hill) {
  referee.give_up_for(hill)
  set_the_stage()
}

live other_tabs = storage.watch(keeper.key, on.outside_change: _ = catch_up())

// Returns whether another tab had changed the round.
pub fn catch_up() -> Bool {
  claim result
    or (identical(referee.round, old referee.round)
      and identical(watching.replay, old watching.replay)
      and @chosen_strength == old @chosen_strength
      and open_tracing.which == old open_tracing.which)

  // Another tab's kick, or its giving up, closes the tracing so far.
  claim if result { open_tracing.which != some(:so_far) }

  has_changed = referee.catch_up()
  if has_changed { set_the_stage() }
  has_changed
}

// The kick that was rolling when the page was closed may have ended the climb.
task conclude_what_came_back { referee.conclude() }

task guard_the_climb {
  run while referee.is_unkept

  await router.ask_before_leaving("Give up this climb?")
}

fn last_strength() -> Strength {
  climb_of(referee.round).shots.last()?.strength else first_strength
}

fn set_the_stage() {
  if not watching.is_on { frame_loop.reset_stage() }
  @chosen_strength = last_strength()
  pull_input.cancel()
  open_tracing.forget_own()
}

pub fn pack(offset: Percent, bearing: Degrees) {
  claim if old watching.replay is not none or old open_tracing.which == some(:so_far) {
    referee.pack never called
  }

  if @is_set_aside { return }
  referee.pack(referee.round.held.pebble_at(offset, bearing))
}

pub fn set_strength(strength: Strength) {
  claim if old open_tracing.which == some(:so_far) { @chosen_strength == old @chosen_strength }

  if @is_aiming and pull_input.strength is none { @chosen_strength = strength }
}

pub fn kick() {
  claim if old watching.replay is not none or old open_tracing.which == some(:so_far) {
    referee.kick never called
  }

  claim before referee.kick(_) { last referee.catch_up returned false }

  if @is_set_aside { return }

  // A tab that was frozen may not have heard of a kick, and has aimed from the wrong place.
  if catch_up() or not referee.kick(@strength) { return }
  sound.wake()
  @chosen_strength = @strength
  frame_loop.show_kick()
}
