import ./helpers { play_kick, played, route }

test "every hill can be won within par" {
  hill = each(Hill.all)
  round = played(hill, route(hill))
  expect round.phase is :home
  expect round.kicks.size <= hill.par
}

test "the round ends when the tenth kick does, and not before" {
  var round = played(:first_rise, List.filled(9, (180, 1)))
  expect round.phase is :aiming
  expect round.kick(1) and round.kicks_left == 0 and not round.is_over()
  while round.phase is :rolling(_) { round.advance() }
  expect round.phase is :out_of_kicks
  expect not round.kick(1)
}

test "the tenth kick can win" {
  var round = Round(:first_rise, Pebble {})
  for _ in 0..6 { play_kick(edit round, 0, 100, offset: 0) }
  for (bearing, strength) in route(:first_rise) { play_kick(edit round, bearing, strength) }
  expect round.phase is :home and round.kicks_left == 0
}

test "a ball that goes over the top is brought back to where it was kicked" {
  var round = played(:first_rise, [(210, 72), (0, 72), (225, 100)])
  before = round.held.center
  play_kick(edit round, 0, 100)
  expect round.kicks[3].ending is :overshot
  expect round.held.center == before and round.held.pebble_bearing() == 0
  expect round.kicks_left == 6
}

test "a ball that rolls off the bottom is brought back to the foot" {
  var round = played(:first_rise, route(:first_rise)[..2])
  play_kick(edit round, 0, 1, offset: 0)
  expect round.kicks[2].ending is :rolled_away
  expect round.held.under.distance == 8.0
  expect round.kicks_left == 7
}

type Move = pack(Pebble) | kick(Strength) | wait(u8)

test "whatever the player does, each kick costs one attempt and keeps its pebble" (
  hill: Hill,
  moves: List<Move>,
) {
  var round = Round(hill, Pebble {})
  var packed = Pebble {}, kicked = List<(Pebble, Strength)>()
  for move in moves {
    is_between_kicks = kicked.size == round.kicks.size and not round.is_over()
    match move {
      :pack(pebble) => {
        round.pack(pebble)
        if is_between_kicks { packed = pebble }
      }
      :kick(strength) => {
        expect round.kick(strength) == is_between_kicks
        if is_between_kicks { kicked.push((packed, strength)) }
      }
      :wait(time) => for _ in 0..10 * Int(time) { round.advance() }
    }

    expect round.kicks_left == 10 - kicked.size and round.ball().pebble == packed
  }

  for i, kick in round.kicks {
    expect (kick.roll.ball.pebble, kick.roll.strength) == kicked[i]
  }
}
