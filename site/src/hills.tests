test "each hill starts on the level and climbs to a level burrow in the hollow" {
  course = each(Hill.all).course()
  expect course.foot().slope == 0.0 and course.burrow().slope == 0.0
  expect course.burrow().point.y > course.foot().point.y + 10.0
  expect course.is_in_hollow(course.burrow())
  expect not course.is_in_hollow(course.ground.at(course.hollow_from - 0.1))
  expect not course.is_in_hollow(course.ground.at(course.hollow_to + 0.1))
}

expect Hill.first_rise.next() == some(Hill.terraces)
expect Hill.star_ridge.next() is none
