// What the player can do, and the state that surrounds the referee's round.
import router
import storage
import ./ball { Strength, ticks_per_second }
import ./climb { climb_of }
import ./dust
import ./hills { Hill }
import ./keeper
import ./open_tracing
import ./pebble { Degrees, Pebble, Percent }
import ./pull_input
import ./referee
import ./round { is_carried_back }
import ./sound
import ./stage { Stage }
import ./watching

const first_strength = 55

// A hidden tab gets no frames, so a longer gap than this many seconds counts as this one.
const longest_frame = 0.25

pub var chosen_strength: Strength = last_strength()
pub var stage = Stage(referee.round)

// The round that's on the screen.
pub live round = watching.replay?.round else referee.round

// A kick that the player has seen is never taken back, except by setting the stage anew.
tested claim @stage.kicks_seen <= @round.kicks.size

// The player's own round waits behind a climb that's watched, or the tracing so far.
live is_set_aside = watching.is_on or open_tracing.which == some(:so_far)
pub live is_aiming = not @is_set_aside and referee.round.phase is :aiming

// A pull sets the strength while it lasts, and leaves it as it was if it's given up.
pub live strength: Strength =
  watching.replay?.strength() else pull_input.strength else @chosen_strength

pub fn start(hill: Hill) {
  if referee.start(hill) { set_the_stage() }
}

pub fn give_up_for(hill: Hill) {
  referee.give_up_for(hill)
  set_the_stage()
}

live other_tabs = storage.watch(keeper.key, on.outside_change: _ = catch_up())

// Returns whether another tab had changed the round.
pub fn catch_up() -> Bool {
  claim result
    or (identical(referee.round, old referee.round)
      and identical(watching.replay, old watching.replay)
      and @chosen_strength == old @chosen_strength
      and open_tracing.which == old open_tracing.which)

  // Another tab's kick, or its giving up, closes the tracing so far.
  claim if result { open_tracing.which != some(:so_far) }

  has_changed = referee.catch_up()
  if has_changed { set_the_stage() }
  has_changed
}

// The kick that was rolling when the page was closed may have ended the climb.
task conclude_what_came_back { referee.conclude() }

task guard_the_climb {
  run while referee.is_unkept

  await router.ask_before_leaving("Give up this climb?")
}

fn last_strength() -> Strength {
  climb_of(referee.round).shots.last()?.strength else first_strength
}

fn set_the_stage() {
  if not watching.is_on { reset_stage() }
  @chosen_strength = last_strength()
  pull_input.cancel()
  open_tracing.forget_own()
}

pub fn pack(offset: Percent, bearing: Degrees) {
  claim if old watching.replay is not none or old open_tracing.which == some(:so_far) {
    referee.pack never called
  }

  if @is_set_aside { return }
  referee.pack(referee.round.held.pebble_at(offset, bearing))
}

pub fn set_strength(strength: Strength) {
  claim if old open_tracing.which == some(:so_far) { @chosen_strength == old @chosen_strength }

  if @is_aiming and pull_input.strength is none { @chosen_strength = strength }
}

pub fn kick() {
  claim if old watching.replay is not none or old open_tracing.which == some(:so_far) {
    referee.kick never called
  }

  claim before referee.kick(_) { last referee.catch_up returned false }

  if @is_set_aside { return }

  // A tab that was frozen may not have heard of a kick, and has aimed from the wrong place.
  if catch_up() or not referee.kick(@strength) { return }
  sound.wake()
  @chosen_strength = @strength
  show_kick()
}

pub fn reset_stage() { @stage = Stage(@round) }

fn show_kick() {
  @stage.dust.raise(@round.held, 6)
  sound.kick(@strength)
}

fn move_ball() {
  claim if old watching.replay is not none { referee.advance never called }

  if watching.is_on { watching.advance() } else { referee.advance() }
}

fn tick() {
  before = @round.ball()
  move_ball()
  :rolling(roll) = @round.phase else return end_kick()
  if dust.landing(before, roll.ball) is some(jolt) {
    @stage.dust.raise(roll.ball, 7)
    sound.thud(jolt)
  } else if dust.is_skidding(roll.ball) and roll.ticks % 5 == 0 {
    @stage.dust.raise(roll.ball, 1)
  }
}

fn end_kick() {
  if not watching.is_on { referee.conclude() }
  if @round.kicks.last() is some(last) {
    sound.ending(@round.phase is :home, is_carried_back(@round.hill, last.ending))
  }
}

// A watched kick waits for a lost ball to be carried back.
fn wait_for_watched_kick(seconds: F64) {
  if @stage.carry is none and watching.wait_for_kick(seconds) { show_kick() }
}

// A kick that drags on is played faster and faster, up to two and a half times.
fn pace() -> F64 {
  :rolling(roll) = @round.phase else return 1.0
  seconds = F64(roll.ticks) / F64(ticks_per_second)
  1.0 + ((seconds - 4.0) / 3.0).clamp(0.0, 1.5)
}

// The ball moves in whole ticks, so a kick ends the same way at any frame rate.
task play {
  // Time alone spends no kick, moves no pebble and starts no round.
  claim never uses referee.kick
  claim never uses referee.pack
  claim never uses referee.start
  claim never uses referee.give_up_for

  var last_frame = await Window.next_frame()
  var ticks_due = 0.0
  loop {
    now = await Window.next_frame()
    seconds = min((now - last_frame) / 1000.0, longest_frame)
    last_frame = now
    ticks_due += seconds * pace() * F64(ticks_per_second)
    while ticks_due >= 1.0 {
      if @round.phase is :rolling(_) { tick() }
      ticks_due -= 1.0
    }

    @stage.follow(@round, F64(@strength) / 100.0, seconds)
    wait_for_watched_kick(seconds)
  }
}
