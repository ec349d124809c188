import math { pi }

fn ramp() -> Ground {
  Ground([
    Run { length: 10.0, degrees: 0.0 },
    Run { length: 6.0, degrees: 30.0, surface: :clay },
    Run { length: 5.0, degrees: -10.0 },
  ])
}

test "a bend joins two runs along a circle" {
  // The bend is a twelfth of a circle of radius 4, so it goes 2 across and 4 - 2√3 up.
  spot = ramp().at(10.0 + 4.0 * pi / 6.0 + 2.0)
  expect spot.point.x.is_near(12.0 + 3.0.sqrt(), 1e-9)
  expect spot.point.y.is_near(5.0 - 2.0 * 3.0.sqrt(), 1e-9)
  expect spot.slope.is_near(pi / 6.0, 1e-9)
  expect spot.surface == :clay
}

test "the ground goes on straight past both ends" {
  ground = ramp()
  expect ground.at(-7.0).point == Vector { x: -7.0 }
  expect ground.at(ground.length + 50.0).slope.to_degrees().is_near(-10.0, 1e-9)
}

test "the ground has no gaps or corners" {
  spots = ramp().survey(-1.0, 30.0, 0.01)
  for i in 1..spots.size {
    expect (spots[i].point - spots[i - 1].point).length().is_near(0.01, 1e-5)
    expect (spots[i].slope - spots[i - 1].slope).abs() <= 0.0026
  }
}

test "the nearest spot to a point above the ground is the one beneath it" (tenths: u8) {
  ground = ramp()
  beneath = ground.at(F64(tenths) / 10.0)
  found = ground.nearest(beneath.point + beneath.normal(), ground.at(beneath.distance - 0.05))
  expect found.distance.is_near(beneath.distance, 1e-3)
}
