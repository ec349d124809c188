test "only a better score replaces the best, and play resumes at the first hill that isn't won" {
  var scores = Scores {}
  expect scores.first_unwon() == :first_rise
  for kicks in [6, 4, 9] { scores.record(:first_rise, kicks) }
  scores.record(:dunes, 7)
  expect scores.best(:first_rise) == some(4) and scores.best(:terraces) is none
  expect scores.first_unwon() == :terraces
  for hill in Hill.all { scores.record(hill, 10) }
  expect scores.first_unwon() == :first_rise
}

test "a stored number that no round could give is no score, and the next win replaces it" {
  var scores = Scores {}
  scores.fewest["first_rise"] = each(-3, 0, 11)
  scores.fewest["dunes"] = 1
  expect scores.best(:first_rise) is none and scores.first_unwon() == :first_rise
  scores.record(:first_rise, 10)
  expect scores.best(:first_rise) == some(10) and scores.best(:dunes) == some(1)
}
