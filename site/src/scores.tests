import ./helpers { play_kick, played, route, shot }

// A round that wastes some kicks off the bottom, and then takes the route home.
fn won_in(hill: Hill, kicks: Int) -> Round {
  var round = played(hill, [])
  while round.kicks.size + route(hill).size < kicks {
    play_kick(edit round, shot(0, 0, 100))
    expect round.held.under.distance == 8.0
  }

  for shot in route(hill) { play_kick(edit round, shot) }
  expect round.phase is :home and round.kicks_left == 10 - kicks
  round
}

test "only a better score replaces the best, and play resumes at the first hill that isn't won" {
  var scores = Scores {}
  expect scores.first_unwon() == :first_rise
  for kicks in [6, 4, 9] { scores.record(won_in(:first_rise, kicks)) }
  scores.record(won_in(:dunes, 7))
  expect scores.best(:first_rise) == some(4) and scores.best(:terraces) is none
  expect scores.first_unwon() == :terraces
  for hill in Hill.all { scores.record(won_in(hill, 10)) }
  expect scores.first_unwon() == :first_rise
}

test "a round that's new, under way or lost gives no score" {
  var scores = Scores {}
  scores.record(played(:first_rise, List.filled(each(0, 3, 10), shot(180, 100, 1))))
  expect scores.fewest.is_empty()
}

test "a stored number that no round could give is no score, and the next win replaces it" {
  var scores = Scores {}
  scores.fewest["first_rise"] = each(-3, 0, 11)
  scores.fewest["dunes"] = 1
  expect scores.best(:first_rise) is none and scores.first_unwon() == :first_rise
  scores.record(won_in(:first_rise, 10))
  expect scores.best(:first_rise) == some(10) and scores.best(:dunes) == some(1)
}

// What storage may have for a hill: a score, or any other kind of value that JSON has.
type Stored = absent | score(Score) | whole(Int) | fraction(u8) | huge(u8) | text | null | list

test "each hill's best is read by itself, whatever is stored for the others" (stored: [Stored; 6]) {
  var members = List<Text>()
  for i, hill in Hill.all {
    value = match stored[i] {
      :absent => continue
      :score(kicks) => "{kicks}"
      :whole(number) => "{number}"
      :fraction(number) => "{number}.5"
      :huge(power) => "1{"0".repeat(19 + Int(power))}"
      :text => `"4"`
      :null => "null"
      :list => "[4]"
    }

    members.push("\"{hill.name}\": {value}")
  }

  scores = read_scores("\{\"fewest\": \{{members.join(", ")}}}") else Scores {}
  for i, hill in Hill.all {
    expect scores.best(hill) == match stored[i] {
      :score(kicks) => some(kicks)
      :whole(number) => Score.of(number)
      else => none
    }
  }
}

test "scores are read back as they were saved" (scores: Scores) {
  expect read_scores(json.encode(scores)) == some(scores)
}
