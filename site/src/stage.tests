import ./camera { Camera }
import ./helpers { Plan, approach, play_kick, played, route, shot }

// The second kick here has ended with the ball lost off the bottom.
fn after_a_loss() -> (Round, Stage) {
  var round = played(:first_rise, route(:first_rise)[..1])
  var stage = Stage(round)
  play_kick(edit round, shot(0, 0, 100))
  stage.follow(round, 0.5, 0.1)
  (round, stage)
}

test "a lost ball is flown back, and then the beetle lands behind it" {
  var (round, stage) = after_a_loss()
  expect stage.ball.under.distance < 1.0 and not stage.ball.is_touching()
  for _ in 0..30 { stage.follow(round, 0.5, 0.1) }
  expect stage.ball == round.held
  expect stage.beetle.flight < 0.01 and stage.beetle.point.x < round.held.center.x - 1.0
}

test "the pebble doesn't jump as a lost ball is picked up" {
  var round = played(:first_rise, route(:first_rise)[..2])
  var stage = Stage(round)
  play_kick(edit round, shot(0, 60, 71))
  stage.follow(round, 0.5, 0.001)
  expect round.kicks[2].ending is :rolled_away
  expect (stage.ball.heavy_side() - round.kicks[2].roll.ball.heavy_side()).length() < 0.01
}

test "a ball that parks past the hollow is flown back, and one that parks short of it is left" {
  var round = played(:first_rise, approach)
  var stage = Stage(round)
  stage.follow(round, 0.5, 0.1)
  expect stage.carry is none and stage.ball == round.held

  play_kick(edit round, shot(315, 100, 100))
  stage.follow(round, 0.5, 0.1)
  expect stage.ball.under.distance.is_near(round.kicks[3].roll.ball.under.distance, 0.5)
  for _ in 0..5 { stage.follow(round, 0.5, 0.1) }
  expect stage.ball.gap() > 2.0
  for _ in 0..8 { stage.follow(round, 0.5, 0.1) }
  expect stage.ball == round.kicks[3].roll.start
}

test "a kick cuts the flight short, so that the real ball is the one that's shown" {
  var (round, stage) = after_a_loss()
  expect round.kick(50)
  stage.follow(round, 0.5, 0.1)
  expect stage.ball == round.ball() and stage.carry is none
}

// Whether the whole ball is on a screen of this size.
fn is_in_view(stage: Stage, width: F64, height: F64) -> Bool {
  camera = Camera { focus: stage.focus, lead: stage.lead, width, height }
  (at, radius) = (camera.to_screen(stage.ball.center), camera.scale())
  radius <= at.x <= width - radius and radius <= at.y <= height - radius
}

// Sixty frames a second, of ten ticks each, is how fast a long kick is played.
test "a ball that races down the hill stays in view on a phone" {
  var round = played(:star_ridge, route(:star_ridge)[..6])
  var stage = Stage(round)
  round.pack(round.held.pebble_at(0, 0))
  expect round.kick(1)
  while round.phase is :rolling(roll) {
    for _ in 0..if roll.ticks < 2040 { 4 } else { 10 } { round.advance() }
    stage.follow(round, 0.5, 1.0 / 60.0)
    expect is_in_view(stage, 375.0, 260.0)
  }
}

test "the ball is in view all through any climb, at any pace and on any screen" (
  plan: Plan,
  pace: u8,
  width: u8,
  height: u8,
) {
  var round = played(plan.hill, [])
  var stage = Stage(round)
  while not round.is_over() {
    // A kick waits for a lost ball to be carried back.
    if round.phase is :aiming and stage.carry is none {
      shot = plan.shot(round.kicks.size)
      round.pack(round.held.pebble_at(shot.offset, shot.bearing))
      expect round.kick(shot.strength)
    }

    for _ in 0..4 + Int(pace) { round.advance() }
    stage.follow(round, 0.5, 1.0 / 60.0)
    expect is_in_view(stage, 240.0 + 10.0 * F64(width), 240.0 + 5.0 * F64(height))
  }
}
