// Catching up with what the player has done in other tabs, which share one climb.
import storage
import ./climb_storage
import ./game
import ./open_tracing
import ./referee
import ./watching

live listener = storage.watch(climb_storage.key, on.outside_change: _ = catch_up())

// Returns whether another tab had changed the round.
pub fn catch_up() -> Bool {
  claim result
    or (identical(referee.round, old referee.round)
      and identical(watching.replay, old watching.replay)
      and game.chosen_strength == old game.chosen_strength
      and open_tracing.which == old open_tracing.which)

  // Another tab's kick, or its giving up, closes the tracing so far.
  claim if result { open_tracing.which != some(:so_far) }

  has_changed = referee.catch_up()
  if has_changed { game.reset_for_new_round() }
  has_changed
}
