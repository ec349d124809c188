// The fewest kicks in which each hill has been won.
import json { Json }
import ./hills { Hill }
import ./round { kicks_allowed }

// The number of kicks in a round that was won.
pub type Score = Int where 1 <= it <= kicks_allowed

// The keys are the hills' names. The values aren't Scores, since one bad number in the browser's
// storage would then make them all unreadable.
pub data Scores { fewest: Map<Text, Int> = Map() }
pub Scores is Json

// A stored number that no round could give counts as no score.
pub fn Scores.best(self, hill: Hill) -> Score? {
  claim match @fewest.get(hill.name) {
    some(kicks) if 1 <= kicks <= 10 => result == some(kicks)
    else => result is none
  }

  Score.of(try @fewest.get(hill.name))
}

pub fn Scores.record(edit self, hill: Hill, kicks: Score) {
  claim @best(hill) == some(min(kicks, (old self).best(hill) else kicks))

  // No other hill's score is lost or changed.
  claim every other: Hill { other == hill or @best(other) == (old self).best(other) }

  @fewest[hill.name] = min(kicks, @best(hill) else kicks)
}

// Where a player who comes back should start.
pub fn Scores.first_unwon(self) -> Hill {
  Hill.all.first_where(hill => @best(hill) is none) else :first_rise
}
