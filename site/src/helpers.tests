// Climbs, and what the game says of them, that the tests share.
import ./climb { Shot }
import ./hills { Hill }
import ./pebble { Pebble }
import ./round { Round }

// A way home within par, as each kick's bearing and strength, with the pebble right out.
pub table route(hill: Hill) -> List<(Int, Int)> {
  :first_rise => [(210, 72), (0, 72), (300, 52), (0, 52)]
  :terraces   => [(330, 32), (345, 82), (120, 94), (15, 86), (0, 48)]
  :waterhole  => [(315, 34), (135, 100), (330, 98), (210, 100), (0, 32)]
  :dunes      => [(315, 48), (15, 88), (330, 98), (345, 100), (0, 58)]
  :kopje      => [(285, 38), (210, 94), (195, 86), (330, 90), (240, 82), (0, 66)]
  :star_ridge => [(120, 60), (330, 56), (0, 90), (105, 92), (0, 92), (0, 62), (0, 58)]
}

// Three kicks up First Rise, after which 0, 100, 52 wins with this legend and this link.
pub const approach: List<(Int, Int)> = route(:first_rise)[..3]

pub const legend_of_four: List<Text> = [
  "210°, 100%, strength 72: parked at 32%",
  "0°, 100%, strength 72: parked at 61%",
  "300°, 100%, strength 52: parked at 80%",
  "0°, 100%, strength 52: home",
]

pub const in_four = "climb=first-rise/210.100.72/0.100.72/300.100.52/0.100.52"

// What's said after the first two of those.
pub const at_32 = "Parked on 13° grass, 32% of the way up."
pub const at_61 = "Parked on 17° earth, 61% of the way up."

// What's stored and said after one kick of 10, 100, 32 on Red Dunes.
pub const kept_on_dunes =
  `{"climb":{"hill":"dunes","shots":[{"bearing":10,"offset":100,"strength":32}]}}`

pub const at_15 = "Parked on 12° sand, 15% of the way up."

pub const rolled_off = "It rolled off the bottom. She has carried it back to the foot."

pub const stopped_past =
  "It stopped past the hollow. She has carried it back to where she kicked it."

pub fn play_kick(edit round: Round, bearing: Int, strength: Int, offset: Int = 100) {
  round.pack(round.held.pebble_at(offset, bearing))
  expect round.kick(strength)
  while round.phase is :rolling(_) { round.advance() }
}

pub fn played(hill: Hill, kicks: [(Int, Int)]) -> Round {
  var round = Round(hill, Pebble {})
  for (bearing, strength) in kicks { play_kick(edit round, bearing, strength) }
  round
}

// A whole round. It follows the route for `sure_kicks`, and then repeats the shots until it's over.
pub data Plan { hill: Hill, sure_kicks: Int, shots: List<Shot> }
  where 0 <= sure_kicks <= 7 and 1 <= shots.size <= 10

// How many kicks a climb can have had, and not be over.
pub type KicksSoFar = Int where 1 <= it <= 9

pub fn Plan.shot(self, index: Int) -> Shot {
  if index < @sure_kicks and route(@hill).get(index) is some((bearing, strength)) {
    return Shot { bearing, offset: 100, strength }
  }

  @shots[index % @shots.size]
}

pub fn Plan.played(self, most_kicks: Int = 10) -> Round {
  var round = Round(@hill, Pebble {})
  while not round.is_over() and round.kicks.size < most_kicks {
    shot = @shot(round.kicks.size)
    play_kick(edit round, shot.bearing, shot.strength, offset: shot.offset)
  }

  round
}
