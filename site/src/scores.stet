// The fewest kicks in which each hill has been won.
import json { Json }
import ./hills { Hill }
import ./round { Round, kicks_allowed }

// The number of kicks in a round that was won.
pub type Score = Int where 1 <= it <= kicks_allowed

// The keys are the hills' names. The values are as they were stored, so `best` checks them.
pub data Scores { fewest: Map<Text, Int> = Map() }
pub Scores is Json

// If the text can't be read as a whole, this keeps the hills whose values can be.
pub fn read_scores(text: Str) -> Scores? {
  if json.try_decode<Scores>(text) is some(whole) { return whole }
  stored = json.parse(text) catch _ { return none }
  var scores = Scores {}
  for member in try stored.at("fewest").as_object() {
    if member.value.as_int() is some(kicks) { scores.fewest[member.name] = kicks }
  }

  scores
}

// A stored number that no round could give counts as no score.
pub fn Scores.best(self, hill: Hill) -> Score? {
  claim match @fewest.get(hill.name) {
    some(kicks) if 1 <= kicks <= 10 => result == some(kicks)
    else => result is none
  }

  Score.of(try @fewest.get(hill.name))
}

// A score comes only from a round that was won, and is the number of attempts that it used.
pub fn Scores.record(edit self, round: Round) {
  spec used = 10 - round.kicks_left
  claim if round.phase is :home {
    @best(round.hill) is some(best) and best == min(used, (old self).best(round.hill) else used)
  } else {
    identical(self, old self)
  }

  // No other hill's score is lost or changed.
  claim every other: Hill {
    other == round.hill or @best(other) == (old self).best(other)
  }

  if round.phase is not :home { return }
  kicks = round.kicks.size
  @fewest[round.hill.name] = min(kicks, @best(round.hill) else kicks)
}

// Where a player who comes back should start.
pub fn Scores.first_unwon(self) -> Hill {
  Hill.all.first_where(hill => @best(hill) is none) else :first_rise
}
