// One kick, from the moment that the beetle lets go until it ends.
import ./ball { Ball, Strength, ticks_per_second }
import ./hills { Course }
import ./parking { Parked, has_grip, is_creeping_off_grip, is_poised, stays_for, stays_put }
import ./settling { Look, Settling }
import ./vector { Vector }

// On a slope that's just too steep to hold it, a ball could creep for minutes.
pub const longest_roll = 20 * ticks_per_second

const ticks_per_mark = 4
const preview_ticks = ticks_per_second * 7 / 4

pub type Ending = parked(Parked) | rolled_away | overshot | restless

// `path` has where the pebble has been.
pub type Roll {
  pub readonly start: Ball,
  pub readonly strength: Strength,
  pub readonly ball: Ball,
  pub readonly path: List<Vector>,
  pub readonly ticks: Int = 0,
  settling: Settling = Settling(),
}
  // The pebble stays where it was packed.
  claim @ball.pebble == @start.pebble

  // Its path begins where the pebble was kicked.
  claim identical(@path.first(), some(@start.pebble_point()))

pub fn Roll.new(start: Ball, strength: Strength) -> Roll {
  claim identical(result.start, start) and result.strength == strength and result.ticks == 0

  Roll { start, strength, ball: start.kicked(strength), path: [start.pebble_point()] }
}

spec fn is_off_the_hill(ball: Ball, course: Course) -> Bool {
  ball.under.distance < 0.0 or ball.under.distance > course.ground.length
}

// Moves the ball on by one tick, and returns how the kick ended, if it has.
pub fn Roll.advance(edit self, course: Course) -> Ending? {
  claim identical(@start, old @start) and @strength == old @strength
  claim if result is some(:parked(parked)) { identical(parked.ball, @ball) }
  claim if result is some(:parked(parked)) { stays_put(parked.ball, course.ground) }

  // A ball is lost as soon as it leaves the hill, and one that doesn't has 20 seconds to park.
  claim match result {
    some(:parked(_)) => not is_off_the_hill(@ball, course)
    some(:rolled_away) => @ball.under.distance < 0.0
    some(:overshot) => @ball.under.distance > course.ground.length
    some(:restless) => not is_off_the_hill(@ball, course) and @ticks >= 20 * ticks_per_second
    none => not is_off_the_hill(@ball, course)
  }

  // A ball that has come to rest, balanced on ground that grips, is never called unsettled.
  claim if result is some(:restless) { not (is_poised(@ball) and stays_put(@ball, course.ground)) }

  // A ball's rest is counted, and after a quarter of a second it parks as soon as it's poised.
  claim if result is none and is_at_rest(self, course) {
    @settling.clay_wait_ticks == old @settling.clay_wait_ticks + 1
      and not (@settling.clay_wait_ticks >= 60 and is_poised(@ball))
  }

  // A ball that's creeping toward the clay isn't parked if it would slide away in the kick's time.
  claim if result is some(:parked(_)) and is_creeping_off_grip(@ball, course.ground) {
    stays_for(@ball, course.ground, 20 * ticks_per_second - @ticks)
  }

  // The path gains the pebble's place sixty times a second and at the end, and nothing else.
  claim if result is not none or @ticks % (ticks_per_second / 60) == 0 {
    identical(@path, old @path + [@ball.pebble_point()])
  } else {
    identical(@path, old @path)
  }

  // Every kick ends.
  claim @ticks == old @ticks + 1
  claim if @ticks >= longest_roll { result is not none }

  @ball = @ball.advanced(course.ground)
  @ticks += 1
  look = @settling.count(@ball, course.ground, @ticks_left())
  ending = @ending(course, look)
  if ending is not none or @ticks % ticks_per_mark == 0 { @path.push(@ball.pebble_point()) }
  ending
}

fn Roll.ticks_left(self) -> Int { longest_roll - @ticks }

fn Roll.ending(self, course: Course, look: Look?) -> Ending? {
  if @ball.under.distance < 0.0 { return :rolled_away }
  if @ball.under.distance > course.ground.length { return :overshot }
  if look is some(due) and due.try_to_park(@ball, course.ground, @ticks_left()) is some(parked) {
    return :parked(parked)
  }

  if @ticks_left() <= 0 { :restless } else { none }
}

// A kick that's played for this many ticks with no interruption, and its ending if it has had one.
pub spec fn replayed(
  start: Ball,
  strength: Strength,
  course: Course,
  ticks: Int,
) -> (Roll, Ending?) {
  if ticks <= 0 { return (Roll(start, strength), none) }
  (roll, ending) = replayed(start, strength, course, ticks - 1)
  if ending is none { a_tick_later(roll, course) } else { (roll, ending) }
}

// This is only for `replayed`, which can't make a call that edits.
fn a_tick_later(take roll: Roll, course: Course) -> (Roll, Ending?) {
  ending = roll.advance(course)
  (roll, ending)
}

// Nothing has had a say in this kick but its hill, the ball that was kicked and the strength.
pub spec fn is_undisturbed(roll: Roll, ending: Ending?, course: Course) -> Bool {
  roll.ticks >= 0
    and identical((roll, ending), replayed(roll.start, roll.strength, course, roll.ticks))
}

pub proof fn stays_ended(start: Ball, strength: Strength, course: Course, ticks: Int, later: Int) {
  require 0 <= ticks <= later and replayed(start, strength, course, ticks).1 is not none
  claim identical(
    replayed(start, strength, course, later),
    replayed(start, strength, course, ticks),
  )

  if later > ticks { stays_ended(start, strength, course, ticks, later - 1) }
}

// The ball could park and has nowhere to go, or else it's on the edge of the clay, where it may
// slip at any moment.
spec fn is_at_rest(roll: Roll, course: Course) -> Bool {
  (ball, ground) = (roll.ball, course.ground)
  if is_poised(ball) {
    stays_put(ball, ground) and stays_for(ball, ground, 20 * ticks_per_second - roll.ticks)
  } else {
    has_grip(ground.at(ball.under.distance - 0.03))
      != has_grip(ground.at(ball.under.distance + 0.03))
  }
}

// Once a ball has been at rest for a quarter of a second, its kick is over by the first moment at
// which it's balanced, gripping and still.
pub proof fn is_never_left_waiting(start: Ball, strength: Strength, course: Course, now: Int) {
  require now >= 60 and is_poised(replayed(start, strength, course, now).0.ball)
  require every ticks in now - 59..=now {
    is_at_rest(replayed(start, strength, course, ticks).0, course)
  }

  require every ticks in now - 60..now {
    a_tick_later(replayed(start, strength, course, ticks).0, course) returns _
  }

  claim replayed(start, strength, course, now).1 is not none

  counts_its_rest(start, strength, course, now - 60, now - 1)
}

proof fn counts_its_rest(start: Ball, strength: Strength, course: Course, from: Int, to: Int) {
  require 0 <= from <= to
  require every ticks in from + 1..=to {
    is_at_rest(replayed(start, strength, course, ticks).0, course)
  }

  require every ticks in from..to {
    a_tick_later(replayed(start, strength, course, ticks).0, course) returns _
  }

  claim replayed(start, strength, course, to).1 is not none
    or replayed(start, strength, course, to).0.settling.clay_wait_ticks >= to - from

  if to > from { counts_its_rest(start, strength, course, from, to - 1) }
}

// The start of a kick, for the player to aim by. It stops where the ball would turn
// back, or after 1.75 seconds, so the end of a long kick is left to judgment.
pub fn preview(start: Ball, strength: Strength, course: Course) -> Roll {
  var roll = Roll(start, strength)
  while roll.ticks < preview_ticks and roll.ball.velocity.x > 0.0 {
    if roll.advance(course) is not none { break }
  }

  roll
}
