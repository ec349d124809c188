import ./helpers { play_kick, played, route }

// The second kick here has ended with the ball lost off the bottom.
fn after_a_loss() -> (Round, Stage) {
  var round = played(:first_rise, route(:first_rise)[..1])
  var stage = Stage(round)
  play_kick(edit round, 0, 100, offset: 0)
  stage.follow(round, 0.5, 0.1)
  (round, stage)
}

test "a lost ball is flown back, and then the beetle lands behind it" {
  var (round, stage) = after_a_loss()
  expect stage.ball.under.distance < 1.0 and not stage.ball.is_touching()
  for _ in 0..30 { stage.follow(round, 0.5, 0.1) }
  expect stage.ball == round.held
  expect stage.beetle.flight < 0.01 and stage.beetle.point.x < round.held.center.x - 1.0
}

test "a kick cuts the flight short, so that the real ball is the one that's shown" {
  var (round, stage) = after_a_loss()
  expect round.kick(50)
  stage.follow(round, 0.5, 0.1)
  expect stage.ball == round.ball() and stage.carry is none
}
