import ./helpers { Plan, played, route }

test "a round that's written down plays again just as it went, up to any kick" (plan: Plan) {
  round = plan.played()
  climb = climb_of(round)
  expect climb.shots == List.filled_by(round.kicks.size, i => plan.shot(i))
  expect climb.played() == some(round)

  count = 1 + plan.sure_kicks % round.kicks.size
  so_far = Climb { ..climb, shots: climb.shots[..count] }
  expect so_far.played()?.kicks == some(round.kicks[..count].list())
  expect so_far.at_last_kick().map(rolling => climb_of(rolling)) == some(so_far)
}

test "a climb with no kick, or with one after its end, is impossible" (plan: Plan, extra: Shot) {
  climb = climb_of(plan.played())
  expect Climb { ..climb, shots: [] }.played() is none
  expect Climb { ..climb, shots: climb.shots + [extra] }.played() is none
}

test "a kick is written as the controls showed it, however far the ball had turned" {
  round = played(:first_rise, route(:first_rise))
  expect climb_of(round).shots.map(shot => shot.bearing) == [210, 0, 300, 0]
  expect round.kicks[1].roll.start.pebble.angle != 0
}
