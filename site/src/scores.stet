// The fewest kicks in which each hill has been won.
import json { Json }
import ./hills { Hill }

// The keys are the hills' names.
pub data Scores { fewest: Map<Text, Int> = Map() }
pub Scores is Json

pub fn Scores.best(self, hill: Hill) -> Int? { @fewest.get(hill.name) }

pub fn Scores.record(edit self, hill: Hill, kicks: Int) {
  claim @best(hill) == some(min(kicks, (old self).best(hill) else kicks))

  // No other hill's score is lost or changed.
  claim every other: Hill { other == hill or @best(other) == (old self).best(other) }

  @fewest[hill.name] = min(kicks, @best(hill) else kicks)
}

// Where a player who comes back should start.
pub fn Scores.first_unwon(self) -> Hill {
  Hill.all.first_where(hill => @best(hill) is none) else :first_rise
}
