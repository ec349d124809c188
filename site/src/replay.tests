import ./climb { Shot }
import ./helpers { KicksSoFar, Plan, played, route }

fn settings(replay: Replay) -> Shot {
  held = replay.round.held
  Shot { bearing: held.pebble_bearing(), offset: held.pebble.offset, strength: replay.strength() }
}

test "a climb that's watched at any pace goes as it was played, and shows each kick for a second" (
  plan: Plan,
  pace: u8,
) {
  whole = plan.played()
  var replay = Replay(whole), frames_shown = 0
  while not replay.round.is_over() {
    if replay.round.phase is :aiming and replay.index == replay.round.kicks.size {
      expect settings(replay) == plan.shot(replay.index)
      frames_shown += 1
    }

    if replay.wait(0.125) {
      expect frames_shown == 8
      frames_shown = 0
    }

    for _ in 0..=Int(pace) { replay.advance() }
  }

  expect replay.round == whole and replay.index == whole.kicks.size - 1
}

test "skipping from any moment ends as the climb did" (frames: u8) {
  whole = played(:first_rise, route(:first_rise))
  var replay = Replay(whole)
  for _ in 0..Int(frames) {
    _ = replay.wait(0.25)
    for _ in 0..60 { replay.advance() }
  }

  replay.skip_to_end()
  expect replay.round == whole and replay.strength() == 52 and not replay.wait(5.0)
}

test "a climb that isn't over is watched as far as it went, and no further" (
  plan: Plan,
  count: KicksSoFar,
) {
  whole = plan.played(most_kicks: count)
  var replay = Replay(whole)
  while not replay.is_finished() {
    _ = replay.wait(0.5)
    for _ in 0..60 { replay.advance() }
  }

  for _ in 0..3 { expect not replay.wait(5.0) }
  expect replay.round == whole and replay.index == whole.kicks.size - 1
}
