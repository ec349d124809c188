import ./climb { Shot }
import ./helpers { at_15, play_kick, played, rolled_off, route, shot, stopped_past }
import ./words { outcome, status }

test "every hill can be won within par" {
  hill = each(Hill.all)
  round = played(hill, route(hill))
  expect round.phase is :home
  expect round.kicks.size <= hill.par
}

test "the round ends when the tenth kick does, and not before" {
  var round = played(:first_rise, List.filled(9, shot(180, 100, 1)))
  expect round.phase is :aiming
  expect round.kick(1) and round.kicks_left == 0 and not round.is_over()
  while round.phase is :rolling(_) { round.advance() }
  expect round.phase is :out_of_kicks
  expect not round.kick(1)
}

test "the tenth kick can win" {
  round = played(:first_rise, List.filled(6, shot(0, 0, 100)) + route(:first_rise))
  expect round.phase is :home and round.kicks_left == 0
}

test "a ball that goes over the top is brought back to where it was kicked" {
  var round = played(:first_rise, [shot(210, 100, 72), shot(0, 100, 72), shot(225, 100, 100)])
  before = round.held.center
  play_kick(edit round, shot(0, 100, 100))
  expect round.kicks[3].ending is :overshot
  expect round.held.center == before and round.held.pebble_bearing() == 0
  expect round.kicks_left == 6
}

test "a ball that rolls off the bottom is brought back to the foot" {
  var round = played(:first_rise, route(:first_rise)[..2])
  play_kick(edit round, shot(0, 0, 1))
  expect round.kicks[2].ending is :rolled_away
  expect round.held.under.distance == 8.0
  expect round.kicks_left == 7
}

test "after a ball rolls away, the same settings make the same kicks again" {
  (hill, shots, first, second) = each(
    (
      Hill.dunes,
      [shot(280, 100, 60), shot(250, 100, 99), shot(10, 30, 27)],
      "parked at 17%",
      "parked at 34%",
    ),
    (
      Hill.kopje,
      [shot(20, 100, 34), shot(205, 100, 100), shot(250, 30, 72)],
      "parked at 12%",
      "parked at 23%",
    ),
  )

  round = played(hill, [0, 1, 2, 0, 1].map(i => shots[i]))
  expect round.kicks.map(kick => outcome(hill, kick.ending))
    == [first, second, "rolled away", first, second]
}

test "a ball that won't settle is brought back to where it was kicked, and not to the foot" {
  var round = played(:dunes, route(:dunes)[..2])
  before = round.held
  play_kick(edit round, shot(0, 30, 1))
  expect round.kicks[2].ending is :restless
  expect round.held.center == before.center and before.under.distance > 20.0
  expect round.kicks_left == 7
}

fn first_kick(hill: Hill, shot: Shot) -> Round {
  round = played(hill, [shot])
  expect round.kicks_left == 9 and round.kicks.size == 1
  round
}

test "a ball that hesitates with its pebble high topples, and parks further on" {
  (hill, hesitating, said, rests_at) = each(
    (Hill.first_rise, shot(0, 100, 91), "Parked on 10° earth, 26% of the way up.", 153),
    (Hill.dunes, shot(10, 100, 32), at_15, 147),
  )
  round = first_kick(hill, hesitating)
  expect status(round) == said
  expect (round.held.pebble_bearing() - rests_at).abs() <= 2

  // The tracing has the whole kick, with no jump where the ball toppled.
  path = round.kicks[0].roll.path
  expect path.last() == some(round.held.pebble_point())
  for i in 1..path.size { expect (path[i] - path[i - 1]).length() < 0.5 }
}

test "a ball that hesitates can still roll off the bottom" {
  round = first_kick(:first_rise, shot(0, 60, 71))
  expect status(round) == rolled_off
}

test "a ball that creeps away in balance isn't parked" {
  round = first_kick(:waterhole, shot(0, 30, 87))
  expect status(round) == "It wouldn't settle. She has carried it back to where she kicked it."
  expect round.kicks[0].roll.ticks == 4800
}

// It stops within three seconds, and then doesn't move by a thousandth of its radius.
test "a ball that comes to rest on the grass at the edge of the clay is parked" {
  round = first_kick(:waterhole, shot(267, 43, 33))

  // The clay begins 9.47 along the 68.9 from the foot to the hollow.
  expect status(round) == "Parked on 9° grass, 13% of the way up."
  expect round.kicks[0].roll.ticks <= 5 * 240
}

// It gets there after 15 seconds, and at 20 it happens to be on the clay.
test "a ball that comes to rest against the clay late in its kick isn't called unsettled" {
  round = first_kick(:waterhole, shot(130, 56, 44))
  expect status(round) == "Parked on 9° grass, 13% of the way up."
  expect round.kicks[0].roll.ticks <= 18 * 240
}

// It's at rest within 14 seconds, and never touches the clay that it leans toward.
test "a ball that comes to rest just short of the clay isn't kept waiting" {
  round = first_kick(:waterhole, shot(43, 49, 94))
  expect round.kicks[0].ending is :parked(_) and round.kicks[0].roll.ticks <= 16 * 240
}

test "a ball that's held on a steep perch, or plain on the level, parks without delay" {
  steep = first_kick(:terraces, shot(240, 100, 38))
  expect status(steep) == "Parked on 23° earth, 16% of the way up."
  expect steep.kicks[0].roll.ticks == 1732

  plain = first_kick(:first_rise, shot(0, 0, 5))
  expect status(plain) == "Parked on level grass, 3% of the way up."
  expect plain.kicks[0].roll.ticks == 694
}

test "a ball that parks beyond the hollow is said to be past it, and is brought back" {
  shots = [shot(149, 51, 94), shot(345, 60, 88), shot(90, 100, 96), shot(107, 100, 71)]
  round = played(:waterhole, shots)
  roll = round.kicks[3].roll
  expect round.phase is :aiming and roll.ball.under.distance > round.hill.course().hollow_to
  expect round.held == roll.start and round.held.pebble_bearing() == 107 and round.kicks_left == 6
  expect status(round) == stopped_past
  expect outcome(round.hill, round.kicks[3].ending) == "parked past the hollow"
}

test "a ball that stops a hair past the hollow is brought back, and the next kick can win" {
  var round = played(:waterhole, route(:waterhole)[..4])
  expect round.kicks.map(kick => outcome(:waterhole, kick.ending))
    == ["parked at 13%", "parked at 37%", "parked at 63%", "parked at 89%"]

  play_kick(edit round, shot(300, 100, 46))
  expect status(round) == stopped_past and round.kicks_left == 5
  play_kick(edit round, shot(300, 100, 47))
  expect status(round) == "Home in 6 kicks!"
}

type Move = pack(Pebble) | kick(Strength) | wait(u8)

test "whatever the player does, each kick costs one attempt and keeps its pebble" (
  hill: Hill,
  moves: List<Move>,
) {
  var round = Round(hill, Pebble {})
  var packed = Pebble {}, shown = 0, kicked = List<(Pebble, Strength)>()
  for move in moves {
    is_between_kicks = kicked.size == round.kicks.size and not round.is_over()
    match move {
      :pack(pebble) => {
        round.pack(pebble)
        if is_between_kicks { packed = pebble }
      }
      :kick(strength) => {
        if is_between_kicks { shown = round.held.pebble_bearing() }
        expect round.kick(strength) == is_between_kicks
        if is_between_kicks { kicked.push((packed, strength)) }
      }
      :wait(time) => {
        ended = round.kicks.size
        for _ in 0..10 * Int(time) { round.advance() }

        // Back at the foot the ball hasn't turned, so its pebble's angle is what the controls show.
        if round.kicks.get(ended)?.ending is some(:rolled_away) { packed.angle = shown }
      }
    }

    expect round.kicks_left == 10 - kicked.size and round.ball().pebble == packed
  }

  for i, kick in round.kicks {
    expect (kick.roll.ball.pebble, kick.roll.strength) == kicked[i]
  }
}
