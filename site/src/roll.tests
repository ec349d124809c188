import math { pi }
import ./ground { Ground, Run, Spot }
import ./hills { Hill }
import ./parking { perches }
import ./pebble { Pebble, Percent }

fn kick_from(course: Course, distance: F64, pebble: Pebble, strength: Strength) -> Roll {
  Roll(Ball.resting_on(course.ground.at(distance), pebble), strength)
}

// Plays the kick to its end at once.
fn Roll.finish(edit self, course: Course) -> Ending {
  loop {
    if @advance(course) is some(ending) { return ending }
  }
}

test "a plain ball always rolls back" {
  course = each(Hill.all).course()
  for strength in 1..=100 by 9 {
    var roll = kick_from(course, course.start, Pebble {}, strength)
    match roll.finish(course) {
      :parked(_) | :rolled_away => expect roll.ball.center.y < course.foot().point.y + 1.01

      // From a sandy shelf, it's still on its way down when its time is up.
      :restless => expect roll.ball.velocity.x < 0.0
      :overshot => panic("a plain ball crossed the hill")
    }
  }
}

// The furthest that a ball gets from where it is, if it's left alone for ten seconds.
fn drift(start: Ball, course: Course) -> F64 {
  var ball = start, furthest = 0.0
  for _ in 0..10 * ticks_per_second {
    ball = ball.advanced(course.ground)
    furthest = max(furthest, (ball.center - start.center).length())
  }

  furthest
}

// This works from the positions that are drawn, and not from the rule's own formulas.
test "a ball that has parked is over its contact point on ground that grips, and stays there" (
  hill: Hill,
  place: u8,
  pebble: Pebble,
  strength: Strength,
) {
  course = hill.course()
  var roll = kick_from(course, course.hollow_to * F64(place) / 255.0, pebble, strength)
  :parked(parked) = roll.finish(course) else return
  var ball = parked.ball
  weight = ball.center.toward(ball.pebble_point(), 0.5)
  expect weight.x.is_near(ball.under.point.x, 0.015)
  expect (ball.center - ball.under.point).length().is_near(1.0, 0.006)
  expect ball.under.slope.tan().abs() <= ball.under.surface.grip

  for _ in 0..ticks_per_second { ball = ball.advanced(course.ground) }
  expect (ball.center - parked.ball.center).length() < 0.15
  expect drift(parked.ball, course) <= 0.5
}

// A ball that has run out of speed as near to balance as its pebble allows, with the pebble above
// its center or below it, and then been turned a little further.
fn stalled(spot: Spot, offset: Percent, is_pebble_high: Bool, nudge: F64) -> Roll {
  pebble = Pebble { offset }
  sine = if offset == 0 { 0.0 } else { spot.slope.sin() / pebble.eccentricity() }
  high = sine.clamp(-1.0, 1.0).asin()
  turn = nudge + if is_pebble_high { high } else { pi - high }
  ball = Ball { ..Ball.resting_on(spot, pebble), turn }
  Roll { start: ball, strength: 1, ball, path: [ball.pebble_point()] }
}

// The first tick at which a ball has been steady for a quarter of a second, and the ball then.
fn first_pause(start: Ball, course: Course) -> (Int, Ball)? {
  var ball = start, steady = 0
  for tick in 1..=20 * ticks_per_second {
    ball = ball.advanced(course.ground)
    is_steady = is_poised(ball) and not is_creeping_off_grip(ball, course.ground)
    steady = if is_steady { steady + 1 } else { 0 }
    if steady == 60 { return (tick, ball) }
    if not (0.0 <= ball.under.distance <= course.ground.length) { break }
  }

  none
}

fn is_by_the_clay(ball: Ball, course: Course) -> Bool {
  [-0.2, 0.2].any(gap => course.ground.at(ball.under.distance + gap).surface == :clay)
}

// Only by the clay may a ball be parked before it pauses.
fn expect_judged_at_its_pause(take roll: Roll, course: Course) {
  (tick, paused) = first_pause(roll.ball, course) else return
  ending = roll.finish(course)
  if roll.ticks < tick {
    expect ending is :parked(_) and is_by_the_clay(roll.ball, course)
    expect (roll.ball.center - paused.center).length() <= 0.5
  } else if drift(paused, course) <= 0.5 {
    expect ending is :parked(_) and roll.ticks == tick and roll.ball == paused
  } else {
    expect roll.ticks > tick or (tick == 4800 and ending is :restless)
    if ending is :parked(parked) { expect drift(parked.ball, course) <= 0.5 }
  }
}

// Few kicks hesitate, so this starts from the moment at which one might.
test "a ball that pauses is parked there and then if it would stay, and otherwise rolls on" (
  hill: Hill,
  place: u8,
  offset: Percent,
  is_pebble_high: Bool,
  nudge: i8,
) {
  course = hill.course()
  spot = course.ground.at(course.hollow_to * F64(place) / 255.0)
  expect_judged_at_its_pause(stalled(spot, offset, is_pebble_high, F64(nudge) / 4000.0), course)
}

// A ball that has stalled within an eighth of its radius of either end of a stretch of clay.
data EdgeStall { edge: u8, gap: i8, offset: Percent, is_pebble_high: Bool, nudge: i8 }

fn EdgeStall.begin(self) -> (Course, Roll) {
  course = (if @edge % 2 == 0 { Hill.waterhole } else { Hill.star_ridge }).course()
  spots = course.ground.survey(0.0, course.hollow_to, 0.01)
  var edges = List<F64>()
  for i in 1..spots.size {
    if (spots[i].surface == :clay) != (spots[i - 1].surface == :clay) {
      edges.push(spots[i].distance)
    }
  }

  spot = course.ground.at(edges[Int(@edge) / 2 % edges.size] + F64(@gap) / 1000.0)
  (course, stalled(spot, @offset, @is_pebble_high, F64(@nudge) / 800.0))
}

test "a ball by the clay is parked no later than its pause, if it would stay" (stall: EdgeStall) {
  (course, roll) = stall.begin()
  expect_judged_at_its_pause(roll, course)
}

// Where a ball is at each tick of the next 30 seconds, if nothing ever stops it.
fn unstopped(start: Ball, course: Course) -> List<Ball> {
  var balls: List<Ball> = [start]
  for tick in 0..30 * ticks_per_second { balls.push(balls[tick].advanced(course.ground)) }
  balls
}

fn keeps_within(balls: [Ball], room: F64) -> Bool {
  balls.all(ball => (ball.center - balls[0].center).length() <= room)
}

// Rest is judged here as a player would judge it, by how far the ball moves.
test "a ball that comes to rest by the clay parks within two seconds, if it would stay" (
  stall: EdgeStall,
) {
  var (course, roll) = stall.begin()
  balls = unstopped(roll.ball, course)
  ending = roll.finish(course)
  for rest in 0..=18 * ticks_per_second by 24 {
    deadline = rest + 2 * ticks_per_second
    if not keeps_within(balls[rest..=deadline], 0.01) { continue }
    for tick in reverse rest + 60..=deadline {
      if not is_poised(balls[tick]) { continue }
      if not keeps_within(balls[rest..=max(tick + 2400, 4800)], 0.48) { break }
      expect ending is :parked(_) and roll.ticks <= deadline
      return
    }
  }
}

// When and where a ball would park if it were looked at only after each quarter of a second that
// it's steady, and when its time is up.
fn parked_by_pauses(start: Ball, course: Course) -> (Int, Ball)? {
  var ball = start, steady = 0
  for tick in 1..=4800 {
    ball = ball.advanced(course.ground)
    if not (0.0 <= ball.under.distance <= course.ground.length) { break }
    is_steady = is_poised(ball) and not is_creeping_off_grip(ball, course.ground)
    steady = if is_steady { steady + 1 } else { 0 }
    is_looked_at = (is_steady and steady % 60 == 0) or tick == 4800
    if is_looked_at and is_poised(ball) and drift(ball, course) <= 0.5 { return (tick, ball) }
  }

  none
}

test "not waiting by the clay never costs a ball its place, or moves it by half a radius" (
  stall: EdgeStall,
) {
  var (course, roll) = stall.begin()
  (tick, waited) = parked_by_pauses(roll.ball, course) else return
  expect roll.finish(course) is :parked(_) and roll.ticks <= tick
  expect (roll.ball.center - waited.center).length() <= 0.5
}

test "on a hill with no clay, a ball parks only at a pause or when its time is up" (
  place: u8,
  pebble: Pebble,
  strength: Strength,
) {
  course = each(Hill.first_rise, Hill.terraces, Hill.dunes, Hill.kopje).course()
  var roll = kick_from(course, course.hollow_to * F64(place) / 255.0, pebble, strength)
  expected = parked_by_pauses(roll.ball, course)
  is_parked = roll.finish(course) is :parked(_)
  expect expected == if is_parked { some((roll.ticks, roll.ball)) } else { none }
}

// It moves by a three-hundredth of its radius each second, and reaches the clay after twelve.
test "a ball that would creep onto the clay later in its kick slides down it, and parks below" {
  course = Hill.waterhole.course()
  ball = Ball.resting_on(course.ground.at(61.88443392673484), Pebble { offset: 87 })
  start = Ball { ..ball, turn: 2.1660270917811264 }
  var roll = Roll { start, strength: 1, ball: start, path: [start.pebble_point()] }
  expect is_poised(start) and drift(start, course) < 0.05
  expect roll.finish(course) is :parked(_) and roll.ball.under.distance < 53.0
}

// It's steady all the way, so nothing but a later look ahead can park it.
test "a ball that's refused while it creeps still parks once it's near its rest" {
  course = Hill.dunes.course()
  var roll = kick_from(course, course.start, Pebble { offset: 60, angle: 270 }, 48)
  (tick, paused) = first_pause(roll.ball, course) else panic("it should pause")
  expect drift(paused, course) > 0.5
  expect roll.finish(course) is :parked(_)
  expect roll.settling.pause_ticks == 60 + roll.ticks - tick
  expect drift(roll.ball, course) <= 0.5
}

// A sweep of 200,000 kicks found this one, which used to be called parked a hair above the clay.
test "a ball that's about to creep onto clay isn't parked" {
  course = Hill.star_ridge.course()
  var roll = kick_from(course, 54.74409624735396, Pebble { offset: 100, angle: 94 }, 5)
  _ = roll.finish(course)
  expect roll.ball.under.distance < 54.0
}

test "the path runs from where the pebble started to where it stopped" {
  course = Hill.first_rise.course()
  var roll = kick_from(course, course.start, Pebble { offset: 100, angle: 90 }, 40)
  _ = roll.finish(course)
  start = course.foot().point + Vector { x: 0.78, y: 1.0 }
  expect roll.path.first().map(point => (point - start).length() < 1e-9) == some(true)
  expect roll.path.last() == some(roll.ball.pebble_point())
  for i in 1..roll.path.size { expect (roll.path[i] - roll.path[i - 1]).length() < 0.5 }
}

test "a ball can be lost off either end of the hill" {
  course = Hill.first_rise.course()
  var over = kick_from(course, course.burrow().distance, Pebble {}, 100)
  expect over.finish(course) is :overshot
  var back = kick_from(course, 50.0, Pebble {}, 1)
  expect back.finish(course) is :rolled_away
}

test "a ball that only creeps is given up on after twenty seconds" {
  ground = Ground([Run { length: 100.0, degrees: 1.0 }])
  course = Course { ground, start: 50.0, hollow_from: 90.0, hollow_to: 95.0 }
  var roll = kick_from(course, 50.0, Pebble {}, 1)
  expect roll.finish(course) is :restless
  expect roll.ticks == 4800
}

test "the preview is the start of the real path, and has at most 1.75 seconds of it" (
  pebble: Pebble,
  strength: Strength,
) {
  course = Hill.terraces.course()
  var roll = kick_from(course, course.start, pebble, strength)
  foretold = preview(roll.start, strength, course).path
  _ = roll.finish(course)
  expect 1 < foretold.size <= 106
  expect foretold == roll.path[..foretold.size]
}

test "a kick that hops parks on one of the perches that are found from the end of its preview" {
  course = Hill.first_rise.course()
  var roll = kick_from(course, course.start, Pebble { offset: 100, angle: 210 }, 72)
  before_hops = perches(roll.start, course.ground)
  after_hops = perches(preview(roll.start, 72, course).ball, course.ground)
  expect roll.finish(course) is :parked(_)
  stop = roll.ball.under.distance
  expect stop > 20.0 and after_hops.any(perch => perch.spot.distance.is_near(stop, 0.1))
  expect not before_hops.any(perch => perch.spot.distance.is_near(stop, 0.1))
}
