// What the page says about a round.
import ./ball { Ball }
import ./climb { shot_of }
import ./ground { Spot }
import ./hills { Hill }
import ./parking { has_grip, is_balanced, lean }
import ./replay { Replay }
import ./roll { Ending }
import ./round { Kick, Round, is_home }

pub table advice(hill: Hill) -> Str {
  :first_rise => "Get the ball up to the flag. It can park at the green arrows."
  :terraces   => "No pebble can hold the ball on the steep steps. Clear each one in a single kick."
  :waterhole  => "Wet clay has almost no grip. The ball can balance there, and still slide."
  :dunes      => "Sand swallows a kick, but it also catches a ball that's rolling back."
  :kopje      => "The ledges are narrow. A pebble packed high gives a kick some extra lift."
  :star_ridge => "Clay, sand and steep steps, with only the Milky Way to steer by."
}

// How far along the way from the foot to the hollow this spot is, in whole percent, or none if
// it's past the hollow.
pub fn percent_climbed(hill: Hill, spot: Spot) -> Int? {
  claim (result == some(100)) == hill.course().is_in_hollow(spot)
  claim (result is none) == (spot.distance > hill.course().hollow_to)

  course = hill.course()
  if course.is_past_hollow(spot) { return none }
  if course.is_in_hollow(spot) { return 100 }
  share = (spot.distance - course.start) / (course.hollow_from - course.start)
  (100.0 * share).floor().to_int_clamped(0, 99)
}

pub fn ground_at(spot: Spot) -> Text {
  degrees = spot.slope.to_degrees().abs().to_fixed(0)
  if degrees == "0" { "level {spot.surface.label}" } else { "{degrees}° {spot.surface.label}" }
}

pub fn balance(ball: Ball) -> Str {
  if not ball.is_touching() { return "In the air" }
  if is_balanced(ball) { return "Over the contact" }
  if lean(ball) > 0.0 { "Tips forward" } else { "Tips backward" }
}

pub fn grip(ball: Ball) -> Text {
  if not ball.is_touching() { return "In the air" }
  "{if has_grip(ball.under) { "Holds" } else { "Slips" }} on {ground_at(ball.under)}"
}

pub fn kicks(count: Int) -> Text { count.with_noun("kick", "kicks") }

pub fn record(hill: Hill, best: Int?) -> Text {
  if best is some(fewest) { "Par {hill.par} · Best {fewest}" } else { "Par {hill.par}" }
}

pub fn status(round: Round) -> Text {
  match round.phase {
    :rolling(_) => "Rolling…"
    :home => "Home in {kicks(round.kicks.size)}!"
    :out_of_kicks => "Out of kicks"
    :aiming => last_kick(round)
  }
}

pub fn watching(replay: Replay) -> Text {
  if replay.is_finished() { return status(replay.round) }
  "Watching: kick {replay.index + 1} of {replay.whole.kicks.size}"
}

fn last_kick(round: Round) -> Text {
  kick = round.kicks.last() else return advice(round.hill)
  match kick.ending {
    :parked(parked) => match percent_climbed(round.hill, parked.ball.under) {
      some(percent) => "Parked on {ground_at(parked.ball.under)}, {percent}% of the way up."
      none => "It stopped past the hollow. She has carried it back to where she kicked it."
    }
    :rolled_away => "It rolled off the bottom. She has carried it back to the foot."
    :overshot => "It went over the top! She has carried it back to where she kicked it."
    :restless => "It wouldn't settle. She has carried it back to where she kicked it."
  }
}

pub fn outcome(hill: Hill, ending: Ending) -> Text {
  match ending {
    :parked(_) if is_home(hill, ending) => "home"
    :parked(parked) => match percent_climbed(hill, parked.ball.under) {
      some(percent) => "parked at {percent}%"
      none => "parked past the hollow"
    }
    :rolled_away => "rolled away"
    :overshot => "over the top"
    :restless => "never settled"
  }
}

// A kick's line in the tracing's legend.
pub fn legend(hill: Hill, kick: Kick) -> Text {
  shot = shot_of(kick.roll)
  "{shot.bearing}°, {shot.offset}%, strength {shot.strength}: {outcome(hill, kick.ending)}"
}

// What a tracing is headed with.
pub fn heading(round: Round) -> Text {
  if round.is_over() { status(round) } else { "{kicks(round.kicks.size)} so far" }
}

// How a round went, or how much of it is left.
pub fn verdict(round: Round) -> Text {
  if not round.is_over() { return "{kicks(round.kicks_left)} left." }
  if round.phase is not :home { return "The hollow will have to wait for another try." }
  (used, par) = (round.kicks.size, round.hill.par)
  if used < par {
    return "That's {par - used} under par. The whole savanna will hear of it."
  }

  if used == par { return "That's par. Her prize is safe in the hollow." }
  "Her prize is safe in the hollow. Par is {par}."
}
