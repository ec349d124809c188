// What's kept of a climb, and the round that a page resumes from it, as it opens or catches up.
import json { Json }
import ./climb { Climb, climb_of, is_record_of }
import ./round { Round, is_later }

// A climb that has ended stays, so that a tab in which its last kick is still rolling can tell it
// from one that was given up.
pub data Kept { climb: Climb, has_ended: Bool = false }
pub Kept is Json { is_saved = true }

// The round that a page opens with. It's over if its last kick ended it, and nobody saw that.
pub fn brought_back(kept: Kept?) -> Round? {
  claim if result is some(round) {
    kept is some(it) and not it.has_ended and is_record_of(it.climb, round)
  }

  claim every real: Round {
    if real.kicks_left < 10
        and kept is some(it)
        and not it.has_ended
        and is_record_of(it.climb, real) {
      result is not none
    }
  }

  some(Kept { climb, has_ended: false }) = kept else return none
  climb.played()
}

// What has happened in other tabs. `kicked` has the round as its latest kick was made.
pub type News = nothing | kicked(Round) | given_up

pub fn news_for(round: Round, kept: Kept?) -> News {
  claim if result is :kicked(latest) { kept is some(it) and is_record_of(it.climb, latest) }
  claim if result is :given_up { round.is_under_way() }

  // A tab is never left with other kicks than those of the climb that's under way.
  claim every real: Round {
    if real.kicks_left < 10
        and kept is some(it)
        and not it.has_ended
        and is_record_of(it.climb, real) {
      result is :kicked(_) or (result is :nothing and is_record_of(it.climb, round))
    }
  }

  own = climb_of(round)
  if kept is some(Kept { climb, has_ended }) {
    if climb == own { return :nothing }
    is_wanted = not has_ended or (round.is_under_way() and climb.continues(own))
    if is_wanted and climb.at_last_kick() is some(latest) { return :kicked(latest) }
  }

  if round.is_under_way() { :given_up } else { :nothing }
}

// Nobody is made to sit through a kick that came while their tab was hidden. One that ends the
// climb still rolls, since it can be given up until then, and mustn't be scored sooner.
pub fn skipped(take round: Round) -> Round {
  claim identical(result, round) or (is_later(result, round) and not result.is_over())

  var later = round
  later.finish_kick()
  if later.is_over() { round } else { later }
}
