// The climb that set each hill's best. They're saved apart from the scores, so that a climb which
// is spoiled can't cost one.
import json { Json }
import ./climb { Climb, climb_of, is_record_of }
import ./hills { Hill }
import ./round { Round }
import ./scores { Score }

// The keys are the hills' names. The values are as they were stored, so `win` checks them.
pub data BestClimbs { by_hill: Map<Text, Climb> = Map() }
pub BestClimbs is Json

// This keeps the hills whose climbs can be read.
pub fn read_best_climbs(text: Str) -> BestClimbs? {
  stored = json.parse(text) catch _ { return none }
  var climbs = BestClimbs {}
  for member in try stored.at("by_hill").as_object() {
    climb = member.value.decode<Climb>() catch _ { continue }
    climbs.by_hill[member.name] = climb
  }

  climbs
}

// The win that goes with a hill's best. A stored climb counts only if it wins in that many kicks.
pub fn BestClimbs.win(self, hill: Hill, best: Score?) -> Round? {
  claim if result is some(round) {
    round.hill == hill and round.phase is :home and best == some(10 - round.kicks_left)
  }

  round = try (try @by_hill.get(hill.name)).played()
  if round.hill == hill and round.phase is :home and round.kicks.size == (try best) {
    round
  } else {
    none
  }
}

// `best` is the hill's best from before this round.
pub fn BestClimbs.record(edit self, round: Round, best: Score?) {
  spec used = 10 - round.kicks_left
  spec is_best = match best {
    none => true
    some(fewest) => used < fewest or (used == fewest and (old self).win(round.hill, best) is none)
  }

  claim if round.phase is :home and is_best {
    @by_hill.get(round.hill.name) is some(climb) and is_record_of(climb, round)
  } else {
    identical(self, old self)
  }

  // No other hill's climb is lost or changed.
  claim every other: Hill {
    other == round.hill or @by_hill.get(other.name) == (old @by_hill).get(other.name)
  }

  if round.phase is not :home { return }
  if best is some(fewest) {
    if round.kicks.size > fewest { return }
    if round.kicks.size == fewest and @win(round.hill, best) is not none { return }
  }

  @by_hill[round.hill.name] = climb_of(round)
}
