// What happens as time passes: the ball's ticks, their dust and sounds, and the stage that follows.
import ./ball { ticks_per_second }
import ./dust
import ./game
import ./referee
import ./round { is_carried_back }
import ./sound
import ./stage { Stage }
import ./watching

// A hidden tab gets no frames, so a longer gap than this many seconds counts as this one.
const longest_frame = 0.25

pub var stage = Stage(referee.round)

// A kick that the player has seen is never taken back, except by setting the stage anew.
tested claim @stage.kicks_seen <= game.round.kicks.size

// Sets the stage anew, for a different round on the screen.
pub fn reset_stage() {
  claim identical(referee.round, old referee.round)

  @stage = Stage(game.round)
}

// The dust and sound of a kick that has just been made.
pub fn show_kick() {
  @stage.dust.raise(game.round.held, 6)
  sound.kick(game.strength)
}

// The ball moves in whole ticks, so a kick ends the same way at any frame rate.
task play {
  // Time alone spends no kick, moves no pebble and starts no round.
  claim never uses referee.kick
  claim never uses referee.pack
  claim never uses referee.start
  claim never uses referee.give_up_for

  var last_frame = await Window.next_frame()
  var ticks_due = 0.0
  loop {
    now = await Window.next_frame()
    seconds = min((now - last_frame) / 1000.0, longest_frame)
    last_frame = now
    ticks_due += seconds * pace() * F64(ticks_per_second)
    while ticks_due >= 1.0 {
      if game.round.phase is :rolling(_) { tick() }
      ticks_due -= 1.0
    }

    @stage.follow(game.round, F64(game.strength) / 100.0, seconds)
    wait_for_watched_kick(seconds)
  }
}

// A kick that drags on is played faster and faster, up to two and a half times.
fn pace() -> F64 {
  :rolling(roll) = game.round.phase else return 1.0
  seconds = F64(roll.ticks) / F64(ticks_per_second)
  1.0 + ((seconds - 4.0) / 3.0).clamp(0.0, 1.5)
}

fn tick() {
  before = game.round.ball()
  move_ball()
  :rolling(roll) = game.round.phase else return end_kick()
  if dust.landing(before, roll.ball) is some(jolt) {
    @stage.dust.raise(roll.ball, 7)
    sound.thud(jolt)
  } else if dust.is_skidding(roll.ball) and roll.ticks % 5 == 0 {
    @stage.dust.raise(roll.ball, 1)
  }
}

fn move_ball() {
  claim if old watching.replay is not none { referee.advance never called }

  if watching.is_on { watching.advance() } else { referee.advance() }
}

fn end_kick() {
  if not watching.is_on { referee.conclude() }
  if game.round.kicks.last() is some(last) {
    sound.ending(game.round.phase is :home, is_carried_back(game.round.hill, last.ending))
  }
}

// A watched kick waits for a lost ball to be carried back.
fn wait_for_watched_kick(seconds: F64) {
  if @stage.carry is none and watching.wait_for_kick(seconds) { show_kick() }
}
