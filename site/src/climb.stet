// A climb as it's written down. The motion has no chance in it, so the hill and each kick's
// settings are enough to play it again.
import json { Json }
import ./ball { Strength }
import ./hills { Hill }
import ./pebble { Degrees, Pebble, Percent }
import ./roll { Roll }
import ./round { Round }

// What the controls showed when a kick was made: Direction, Off center and Strength.
pub data Shot { bearing: Degrees, offset: Percent, strength: Strength }

// One that comes from storage or a link may be impossible, which only playing it can tell.
pub data Climb { hill: Hill, shots: List<Shot> }
pub Climb is Json

pub fn shot_of(roll: Roll) -> Shot {
  start = roll.start
  Shot { bearing: start.pebble_bearing(), offset: start.pebble.offset, strength: roll.strength }
}

// Every kick that has been made, including one that's still rolling.
pub fn climb_of(round: Round) -> Climb {
  var shots = round.kicks.map(kick => shot_of(kick.roll))
  if round.phase is :rolling(roll) { shots.push(shot_of(roll)) }
  Climb { hill: round.hill, shots }
}

// Whether this is the same climb, with any number of further kicks.
pub fn Climb.continues(self, earlier: Climb) -> Bool {
  count = earlier.shots.size
  @hill == earlier.hill and count <= @shots.size and @shots[..count] == earlier.shots
}

// The round at the moment that the last kick was made, or none if there's no kick, or the climb
// goes on after it has ended.
pub fn Climb.at_last_kick(self) -> Round? {
  if @shots.is_empty() { return none }
  var round = Round(@hill, Pebble {})
  for shot in @shots {
    round.finish_kick()
    round.pack(round.held.pebble_at(shot.offset, shot.bearing))
    if not round.kick(shot.strength) { return none }
  }

  round
}

// The round as the last kick left it.
pub fn Climb.played(self) -> Round? {
  var round = try @at_last_kick()
  round.finish_kick()
  round
}
