// Which tracing is open, when each one comes out, and what closing it does.
import ./game
import ./other_tabs
import ./referee
import ./scene
import ./watching

// `final` ends the player's own hill, and `so_far` is their look back between kicks. `watched`
// follows the last kick of a climb that's watched, even if that kick didn't end the hill.
pub type Which = final | so_far | watched

pub var which: Which? = none

// The final tracing comes out by itself only once.
var has_final_come_out = false

pub live can_look_back = not watching.is_on and referee.round.is_between_kicks()

// A tracing is open only over its own round. So none is inherited by the next round, and the
// tracing so far is never left open over a rolling ball or a watched climb.
tested claim match @which {
  some(:final) => not watching.is_on and referee.round.is_over()
  some(:so_far) => @can_look_back
  some(:watched) => watching.replay is some(replay) and replay.is_finished()
  none => true
}

tested claim not @has_final_come_out or referee.round.is_over()

live is_due = @which is none
  and (watching.replay?.is_finished() else (referee.round.is_over() and not @has_final_come_out))

// The pause lets the player see where the last kick ended.
task bring_out {
  run while @is_due

  await sleep(1400ms)
  show()
}

// Opens the tracing of the climb on the screen, which has finished.
pub fn show() {
  claim identical(referee.round, old referee.round)

  if watching.is_on {
    @which = :watched
  } else {
    @which = :final
    @has_final_come_out = true
  }
}

// Opens the tracing so far.
pub fn look_back() {
  claim never uses referee.kick
  claim never uses referee.pack
  claim never uses Storage.set

  // Unless there's another tab's news, it opens when it should, and leaves the ball and the aim.
  claim if last other_tabs.catch_up returned false {
    identical(referee.round, old referee.round)
      and game.chosen_strength == old game.chosen_strength
      and (@which == some(:so_far))
        == (old @which == some(:so_far)
          or (watching.replay is none
            and referee.round.phase is :aiming
            and referee.round.kicks_left < 10))
  }

  // A tab that was frozen may not have heard of a kick, and would leave it out.
  if other_tabs.catch_up() or not @can_look_back { return }
  @which = :so_far
}

// What Escape, a click outside, "Keep going" and "Stop watching" do.
pub fn close() {
  match @which {
    some(:final) | none => put_away()
    some(:so_far) => {
      put_away()
      scene.focus_on_hill()
    }
    some(:watched) => watching.stop()
  }
}

// Takes a tracing off the screen, and does nothing else.
pub fn put_away() {
  claim identical(referee.round, old referee.round)
  claim game.chosen_strength == old game.chosen_strength

  @which = none
}

// The player's round has been replaced, which has no bearing on a climb that they're watching.
pub fn forget_own() {
  if @which != some(:watched) { put_away() }
  @has_final_come_out = false
}
