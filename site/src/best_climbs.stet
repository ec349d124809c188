// The climb that set each hill's best. They're saved apart from the scores, so that a climb which
// is spoiled can't cost one.
import json { Json }
import ./climb { Climb, climb_of }
import ./hills { Hill }
import ./round { Round }
import ./scores { Score }

// The keys are the hills' names. The values are as they were stored, so `win` checks them.
pub data BestClimbs { by_hill: Map<Text, Climb> = Map() }
pub BestClimbs is Json

// This keeps the hills whose climbs can be read.
pub fn read_best_climbs(text: Str) -> BestClimbs? {
  stored = json.parse(text) catch _ { return none }
  var climbs = BestClimbs {}
  for member in try stored.at("by_hill").as_object() {
    climb = member.value.decode<Climb>() catch _ { continue }
    climbs.by_hill[member.name] = climb
  }

  climbs
}

// The win that goes with a hill's best. A stored climb counts only if it wins in that many kicks.
pub fn BestClimbs.win(self, hill: Hill, best: Score?) -> Round? {
  round = try (try @by_hill.get(hill.name)).played()
  if round.hill == hill and round.phase is :home and round.kicks.size == (try best) {
    round
  } else {
    none
  }
}

// `best` is the hill's best from before this round.
pub fn BestClimbs.record(edit self, round: Round, best: Score?) {
  if round.phase is not :home { return }
  if best is some(fewest) {
    if round.kicks.size > fewest { return }
    if round.kicks.size == fewest and @win(round.hill, best) is not none { return }
  }

  @by_hill[round.hill.name] = climb_of(round)
}
