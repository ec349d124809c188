// The round that's being played, and the best scores. Only a var's own file can change it, so the
// functions here are all that a handler can do to the round. Keep everything else out of this file.
import storage
import ./ball { Strength }
import ./best_climbs { BestClimbs, read_best_climbs }
import ./climb { climb_of }
import ./climb_storage
import ./hills { Hill }
import ./pebble { Pebble }
import ./resuming { Kept, brought_back, news_for, skipped }
import ./round { Round, keeps_pebble }
import ./scores { Scores, read_scores }

const first_pebble = Pebble { offset: 100, angle: 300 }

live saved = storage.slot("scores", Scores {}, from_text: read_scores)
pub live scores = @saved.value

live saved_climbs = storage.slot("best climbs", BestClimbs {}, from_text: read_best_climbs)

pub var round = first_round()

// The win that set this hill's best. It's played when the hill changes, and not at every tick.
live current_hill = @round.hill
pub live best_win = @saved_climbs.value.win(@current_hill, @scores.best(@current_hill))

// Whether closing the page would lose a climb.
pub live is_unkept = @round.is_under_way() and climb_storage.has_failed

fn first_round() -> Round {
  brought_back(climb_storage.kept()) else Round(@scores.first_unwon(), first_pebble)
}

// Starts a hill afresh, or returns false if that would lose a climb.
pub fn start(hill: Hill) -> Bool {
  claim result == (old @round.kicks_left == 10 or old @round.phase is :home | :out_of_kicks)
  claim identical(@round, if result { Round(hill, first_pebble) } else { old @round })

  if @round.is_under_way() { return false }
  @round = Round(hill, first_pebble)
  true
}

pub fn give_up_for(hill: Hill) {
  claim identical(@round, Round(hill, first_pebble))

  climb_storage.keep(none)
  @round = Round(hill, first_pebble)
}

// Takes up what other tabs have done, and returns whether that changed the round. A climb that
// couldn't be kept isn't shared, so nothing that they do is about it.
pub fn catch_up() -> Bool {
  claim result or identical(@round, old @round)
  claim never uses Storage.set

  if @is_unkept or not climb_storage.look_again() { return false }
  @round = match news_for(@round, climb_storage.kept()) {
    :nothing => return false
    :kicked(latest) => if Window.is_visible() { latest } else { skipped(latest) }
    :given_up => Round(@round.hill, first_pebble)
  }

  true
}

pub fn pack(pebble: Pebble) {
  claim @round.kicks_left == old @round.kicks_left and continues(old @round, @round)
  claim if old @round.phase is :aiming {
    @round.held.pebble == pebble
  } else {
    identical(@round, old @round)
  }

  @round.pack(pebble)
}

// Returns false if it isn't the time for a kick.
pub fn kick(strength: Strength) -> Bool {
  claim result == (old @round.phase is :aiming)
  claim if result {
    @round.kicks_left == old @round.kicks_left - 1 and continues(old @round, @round)
  } else {
    identical(@round, old @round)
  }

  // It's the kick that was asked for, with the pebble as it was packed.
  claim if result {
    @round.phase is :rolling(roll)
      and roll.strength == strength
      and identical(roll.start, old @round.held)
  }

  // The browser is given it at once.
  claim if result {
    any climb_storage.keep(kept) returned _ { kept == some(Kept { climb: climb_of(@round) }) }
  }

  if not @round.kick(strength) { return false }
  climb_storage.keep(Kept { climb: climb_of(@round) })
  true
}

// Moves a rolling ball on by one tick.
pub fn advance() {
  claim @round.kicks_left == old @round.kicks_left and continues(old @round, @round)
  claim keeps_pebble(old @round, @round)
  claim if old @round.phase is :rolling(before) and @round.phase is :rolling(roll) {
    roll.ticks == before.ticks + 1
  }

  @round.advance()
}

// It's still the same hill, and no kick that was over has been dropped or changed.
spec fn continues(before: Round, after: Round) -> Bool {
  after.hill == before.hill
    and after.kicks.size >= before.kicks.size
    and every i, kick in before.kicks { identical(after.kicks[i], kick) }
}

// Scores a round that's over, and sees that it doesn't come back.
pub fn conclude() {
  if not @round.is_over() { return }
  if @round.phase is :home { record_win() }
  climb_storage.keep(Kept { climb: climb_of(@round), has_ended: true })
}

// It takes no arguments, so that the only round which can be scored is the one that was played.
fn record_win() {
  won = @round
  best_before = @saved.change(it => {
    best = it.best(won.hill)
    it.record(won)
    best
  })

  @saved_climbs.change(it => it.record(won, best_before))
}
