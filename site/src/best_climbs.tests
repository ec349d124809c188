import ./climb { Shot }
import ./helpers { approach, played, route, shot }

fn first_rise(last_kicks: [Shot]) -> Round { played(:first_rise, approach + last_kicks.list()) }

test "a best gets the first win that equals it, and then only one that beats it" {
  var climbs = BestClimbs {}
  climbs.record(first_rise([shot(315, 100, 100), shot(0, 100, 52)]), 4)
  climbs.record(first_rise([]), 4)
  expect climbs.by_hill.is_empty()

  for strength in [52, 100] { climbs.record(first_rise([shot(0, 100, strength)]), 4) }
  expect climbs.win(:first_rise, 4) == some(first_rise([shot(0, 100, 52)]))

  in_three = played(:first_rise, [shot(180, 100, 85), shot(330, 100, 100), shot(345, 100, 90)])
  climbs.record(in_three, 4)
  climbs.record(played(:dunes, route(:dunes)), none)
  expect climbs.win(:first_rise, 3) == some(in_three) and climbs.win(:dunes, 5) is not none
}

test "a stored climb that isn't the best's own is dropped, and a tie replaces it" {
  won = first_rise([shot(0, 100, 52)])
  good = climb_of(won)
  var climbs = BestClimbs {}
  climbs.by_hill["first_rise"] = each(
    climb_of(first_rise([shot(315, 100, 100)])),
    climb_of(first_rise([shot(315, 100, 100), shot(0, 100, 52)])),
    Climb { ..good, shots: good.shots + good.shots },
    Climb { ..good, hill: :dunes },
  )

  expect climbs.win(:first_rise, 4) is none
  climbs.record(won, 4)
  expect climbs.win(:first_rise, 4) == some(won) and climbs.win(:first_rise, none) is none
}

test "one hill's unreadable climb costs no other hill its own" {
  climb = Climb { hill: :dunes, shots: [shot(1, 2, 3)] }
  spoiled = each("null", "4", `{"hill":"kopje"}`, json.encode(climb).replace("3", "300"))
  text = "\{\"by_hill\": \{\"kopje\": {spoiled}, \"dunes\": {json.encode(climb)}}}"
  expect read_best_climbs(text)?.by_hill.values() == some([climb].list())
}

test "best climbs are read back as they were saved" (climbs: BestClimbs) {
  expect read_best_climbs(json.encode(climbs)) == some(climbs)
}
