// The round that's being played, and the best scores. Only a var's own file can change it, so the
// functions here are all that a handler can do to the round. Keep everything else out of this file.
import storage
import ./ball { Strength }
import ./hills { Hill }
import ./pebble { Pebble }
import ./round { Round }
import ./scores { Scores }

const first_pebble = Pebble { offset: 100, angle: 300 }

live saved = storage.slot("scores", Scores {})
pub live scores = @saved.value

pub var round = new_round(@scores.first_unwon())

fn new_round(hill: Hill) -> Round { Round(hill, first_pebble) }

pub fn start(hill: Hill) { @round = new_round(hill) }

pub fn pack(pebble: Pebble) { @round.pack(pebble) }

// Returns false if it isn't the time for a kick.
pub fn kick(strength: Strength) -> Bool { @round.kick(strength) }

// Moves a rolling ball on by one tick, and records the score if that wins the hill.
pub fn advance() {
  if @round.phase is not :rolling(_) { return }
  @round.advance()
  if @round.phase is :home { record_win() }
}

fn record_win() {
  won = @round
  @saved.change(it => it.record(won))
}
