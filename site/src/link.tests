import ./helpers { KicksSoFar, Plan, approach, in_four, played, route }

expect to(played(:first_rise, route(:first_rise))) == in_four
expect to(played(:first_rise, route(:first_rise)[..1])) == "climb=first-rise/210.100.72/so-far"

expect Hill.all.map(hill => hill.slug()).join(" ")
  == "first-rise terraces waterhole dunes kopje star-ridge"

test "any settings are read back as they were written" (climb: Climb) {
  expect parse(write(climb)) == some(climb)
}

test "a link ends as its climb did, and is refused with a kick more or fewer" (plan: Plan) {
  round = plan.played()
  link = to(round)
  expect open(link) == some(round)
  expect open(link.cut_last('/').0) is none and open("{link}/0.100.52") is none
}

test "a link to the kicks so far gives just those kicks" (plan: Plan, count: KicksSoFar) {
  round = plan.played(most_kicks: count)
  expect open(to(round)) == some(round)
}

test "a link to the kicks so far is refused wherever it's cut short" {
  link = to(played(:first_rise, approach))
  expect open(link) is not none
  for size in 0..link.size { expect open(link.first_bytes(size)) is none }
}

// A ball that rolls away leaves nine kicks of any sort to follow, so only the spelling is at fault.
fn beginning_with(kick: Str) -> Text { "climb=first-rise/{kick}{"/0.60.71".repeat(9)}" }

test "a setting has to be a whole number that the controls allow" {
  for kick in ["0.0.1", "359.100.100", "0.3.071"] { expect open(beginning_with(kick)) is not none }
  for kick in [
    "360.60.71", "0.101.71", "0.60.0", "0.60.101", "-0.60.71", "+0.60.71", "0.60.7e1", "0.60. 71",
    "0.60.71.5", "0.60", "0..71", "", "0.60.٧١", "18446744073709551616.60.71",
  ] {
    expect open(beginning_with(kick)) is none
  }
}

test "a link with anything else wrong is refused whole" {
  for link in [
    "climb=",
    "climb=/",
    "{in_four}/",
    "{in_four}&x",
    "{in_four}/so-far",
    "{beginning_with("0.60.71")}/so-far",
    "climb=first-rise/so-far",
    "climb=first-rise/210.100.72/so-far/so-far",
    "climb=first-rise/210.100.72/so-far/0.100.72",
    in_four.replace("-", "_"),
    in_four.replace("first", "First"),
    in_four.replace("/0.100.72", "//0.100.72"),
    in_four + "/0.100.52".repeat(10_000),
  ] {
    expect is_link(link) and open(link) is none
  }
}
