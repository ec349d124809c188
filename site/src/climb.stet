// A climb as it's written down. The motion has no chance in it, so the hill and each kick's
// settings are enough to play it again.
import json { Json }
import ./ball { Strength }
import ./hills { Hill }
import ./pebble { Degrees, Pebble, Percent }
import ./roll { Roll }
import ./round { Round, the_same_kick_ends_the_same_way }

// What the controls showed when a kick was made: Direction, Off center and Strength.
pub data Shot { bearing: Degrees, offset: Percent, strength: Strength }

// One that comes from storage or a link may be impossible, which only playing it can tell.
pub data Climb { hill: Hill, shots: List<Shot> }
pub Climb is Json

pub fn shot_of(roll: Roll) -> Shot {
  start = roll.start
  Shot { bearing: start.pebble_bearing(), offset: start.pebble.offset, strength: roll.strength }
}

// The round's kicks so far were made on this climb's hill, and with its first settings.
pub spec fn tells_of(climb: Climb, round: Round) -> Bool {
  climb.hill == round.hill
    and 10 - round.kicks_left <= climb.shots.size
    and (every i, kick in round.kicks { shot_of(kick.roll) == climb.shots[i] })
    and (if round.phase is :rolling(roll) { shot_of(roll) == climb.shots[round.kicks.size] })
}

// The climb has all of this round's kicks, and no others.
pub spec fn is_record_of(climb: Climb, round: Round) -> Bool {
  tells_of(climb, round) and climb.shots.size == 10 - round.kicks_left
}

// Every kick that has been made, including one that's still rolling.
pub fn climb_of(round: Round) -> Climb {
  claim is_record_of(result, round)

  var shots = round.kicks.map(kick => shot_of(kick.roll))
  if round.phase is :rolling(roll) { shots.push(shot_of(roll)) }
  Climb { hill: round.hill, shots }
}

// Whether this is the same climb, with any number of further kicks.
pub fn Climb.continues(self, earlier: Climb) -> Bool {
  count = earlier.shots.size
  @hill == earlier.hill and count <= @shots.size and @shots[..count] == earlier.shots
}

// The round at the moment that the last kick was made, or none if there's no kick, or the climb
// goes on after it has ended.
pub fn Climb.at_last_kick(self) -> Round? {
  claim if result is some(round) { is_record_of(self, round) and round.phase is :rolling(_) }

  // No climb that was really played is refused.
  claim every real: Round {
    if real.kicks_left < 10 and is_record_of(self, real) { result is not none }
  }

  if @shots.is_empty() { return none }
  var round = Round(@hill, Pebble {})
  for made, shot in @shots {
    invariant tells_of(self, round) and round.kicks_left == 10 - made
    invariant made == 0 or round.phase is :rolling(_)

    round.finish_kick()
    round.pack(round.held.pebble_at(shot.offset, shot.bearing))
    if not round.kick(shot.strength) {
      prove every real: Round { not is_record_of(self, real) } by {
        if is_record_of(self, real) { go_alike(self, round, real, made) }
      }

      return none
    }
  }

  round
}

// The round as the last kick left it.
pub fn Climb.played(self) -> Round? {
  claim if result is some(round) { is_record_of(self, round) and round.phase is not :rolling(_) }
  claim every real: Round {
    if real.kicks_left < 10 and is_record_of(self, real) { result is not none }
  }

  var round = try @at_last_kick()
  round.finish_kick()
  round
}

// The ball was at the foot for this kick, since it's the first or the one before it rolled away.
pub spec fn is_from_the_foot(round: Round, index: Int) -> Bool {
  index == 0 or round.kicks[index - 1].ending is :rolled_away
}

// From the foot, the same settings in the same order give the same paths and endings, whatever came
// before. The two runs of kicks begin at `i` and `j`, and may be in one round.
pub proof fn go_alike_from_the_foot(one: Round, i: Int, other: Round, j: Int, count: Int) {
  require one.hill == other.hill and count >= 0
  require 0 <= i <= one.kicks.size - count and is_from_the_foot(one, i)
  require 0 <= j <= other.kicks.size - count and is_from_the_foot(other, j)
  require every n in 0..count {
    shot_of(one.kicks[i + n].roll) == shot_of(other.kicks[j + n].roll)
  }

  claim every n in 0..count { identical(one.kicks[i + n], other.kicks[j + n]) }

  if count > 0 {
    go_alike_from_the_foot(one, i, other, j, count - 1)
    the_same_kick_ends_the_same_way(one, i + count - 1, other, j + count - 1)
  }
}

// Any two rounds with the same settings have the same kicks: the same paths and the same endings.
pub proof fn go_alike(climb: Climb, one: Round, other: Round, count: Int) {
  require tells_of(climb, one) and tells_of(climb, other)
  require 0 <= count <= one.kicks.size and count <= other.kicks.size
  claim every i in 0..count { identical(one.kicks[i], other.kicks[i]) }

  go_alike_from_the_foot(one, 0, other, 0, count)
}

// A round that's written down and played again is as its last kick left it.
pub proof fn plays_again_as_it_went(round: Round, climb: Climb, again: Round) {
  require round.phase is not :rolling(_) and climb == climb_of(round)
  require identical(climb.played(), some(again))
  claim again.hill == round.hill and again.kicks_left == round.kicks_left
  claim identical(again.kicks, round.kicks) and identical(again.phase, round.phase)

  go_alike(climb, round, again, round.kicks.size)
}
