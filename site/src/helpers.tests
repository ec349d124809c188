// Climbs, and what the game says of them, that the tests share.
import ./climb { Shot }
import ./hills { Hill }
import ./pebble { Pebble }
import ./round { Round }

// A kick's Direction, Off center and Strength, in the order that the page and its links give them.
pub fn shot(bearing: Int, offset: Int, strength: Int) -> Shot { Shot { bearing, offset, strength } }

// A way home within par.
pub table route(hill: Hill) -> List<Shot> {
  :first_rise => [shot(210, 100, 72), shot(0, 100, 72), shot(300, 100, 52), shot(0, 100, 52)]
  :terraces   => [
    shot(330, 100, 32), shot(345, 100, 82), shot(120, 100, 94), shot(15, 100, 86),
    shot(0, 100, 48),
  ]
  :waterhole  => [
    shot(315, 100, 34), shot(135, 100, 100), shot(330, 100, 98), shot(210, 100, 100),
    shot(0, 100, 32),
  ]
  :dunes      => [
    shot(315, 100, 48), shot(15, 100, 88), shot(330, 100, 98), shot(345, 100, 100),
    shot(0, 100, 58),
  ]
  :kopje      => [
    shot(285, 100, 38), shot(210, 100, 94), shot(195, 100, 86), shot(330, 100, 90),
    shot(240, 100, 82), shot(0, 100, 66),
  ]
  :star_ridge => [
    shot(120, 100, 60), shot(330, 100, 56), shot(0, 100, 90), shot(105, 100, 92),
    shot(0, 100, 92), shot(0, 100, 62), shot(0, 100, 58),
  ]
}

// Three kicks up First Rise, after which 0, 100, 52 wins with this legend and this link.
pub const approach: List<Shot> = route(:first_rise)[..3]

pub const legend_of_four: List<Text> = [
  "210°, 100%, strength 72: parked at 32%",
  "0°, 100%, strength 72: parked at 61%",
  "300°, 100%, strength 52: parked at 80%",
  "0°, 100%, strength 52: home",
]

pub const in_four = "climb=first-rise/210.100.72/0.100.72/300.100.52/0.100.52"

// What's said after the first two of those.
pub const at_32 = "Parked on 13° grass, 32% of the way up."
pub const at_61 = "Parked on 17° earth, 61% of the way up."

// What's stored and said after one kick of 10, 100, 32 on Red Dunes.
pub const kept_on_dunes =
  `{"climb":{"hill":"dunes","shots":[{"bearing":10,"offset":100,"strength":32}]}}`

pub const at_15 = "Parked on 12° sand, 15% of the way up."

pub const rolled_off = "It rolled off the bottom. She has carried it back to the foot."

pub const stopped_past =
  "It stopped past the hollow. She has carried it back to where she kicked it."

pub fn play_kick(edit round: Round, shot: Shot) {
  round.pack(round.held.pebble_at(shot.offset, shot.bearing))
  expect round.kick(shot.strength)
  while round.phase is :rolling(_) { round.advance() }
}

pub fn played(hill: Hill, shots: [Shot]) -> Round {
  var round = Round(hill, Pebble {})
  for shot in shots { play_kick(edit round, shot) }
  round
}

// A whole round. It follows the route for `sure_kicks`, and then repeats the shots until it's over.
pub data Plan { hill: Hill, sure_kicks: Int, shots: List<Shot> }
  where 0 <= sure_kicks <= 7 and 1 <= shots.size <= 10

// How many kicks a climb can have had, and not be over.
pub type KicksSoFar = Int where 1 <= it <= 9

pub fn Plan.shot(self, index: Int) -> Shot {
  if index < @sure_kicks and route(@hill).get(index) is some(shot) { return shot }
  @shots[index % @shots.size]
}

pub fn Plan.played(self, most_kicks: Int = 10) -> Round {
  var round = Round(@hill, Pebble {})
  while not round.is_over() and round.kicks.size < most_kicks {
    play_kick(edit round, @shot(round.kicks.size))
  }

  round
}
