import ./hills { Hill }
import ./pebble { Pebble }
import ./round { Round }

// A way home within par, as each kick's bearing and strength, with the pebble right out.
pub table route(hill: Hill) -> List<(Int, Int)> {
  :first_rise => [(210, 72), (0, 72), (300, 52), (0, 52)]
  :terraces   => [(330, 32), (345, 82), (120, 94), (15, 86), (0, 48)]
  :waterhole  => [(315, 34), (135, 100), (330, 98), (210, 100), (0, 32)]
  :dunes      => [(315, 48), (15, 88), (330, 98), (345, 100), (0, 58)]
  :kopje      => [(285, 38), (210, 94), (195, 86), (330, 90), (240, 82), (0, 66)]
  :star_ridge => [(120, 60), (330, 56), (0, 90), (105, 92), (0, 92), (0, 62), (0, 58)]
}

pub fn play_kick(edit round: Round, bearing: Int, strength: Int, offset: Int = 100) {
  round.pack(round.held.pebble_at(offset, bearing))
  expect round.kick(strength)
  while round.phase is :rolling(_) { round.advance() }
}

pub fn played(hill: Hill, kicks: [(Int, Int)]) -> Round {
  var round = Round(hill, Pebble {})
  for (bearing, strength) in kicks { play_kick(edit round, bearing, strength) }
  round
}
