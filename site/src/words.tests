import ./pebble { Pebble }
import ./vector { xy }

test "a ball on sloping clay slips, and one in the air has neither balance nor grip" {
  spot = Spot { slope: 0.25, surface: :clay }
  ball = Ball.resting_on(spot, Pebble {})
  expect grip(ball) == "Slips on 14° wet clay"
  flying = Ball { ..ball, center: xy(0.0, 2.0) }
  expect balance(flying) == "In the air" and grip(flying) == "In the air"
}

expect ground_at(Spot { slope: -0.001, surface: :sand }) == "level sand"
