// What's kept of a climb, and what a page makes of it.
import json { Json }
import ./climb { Climb }
import ./round { Round }

pub data Kept { climb: Climb }
pub Kept is Json { is_saved = true }

// The round that a page opens with. It's over if its last kick ended it, and that wasn't seen.
pub fn brought_back(kept: Kept?) -> Round? {
  (try kept).climb.played()
}
