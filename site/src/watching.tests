import test_tabs { BrowserTab, becomes_true, wait }
import ./climb { Shot }
import ./helpers { approach, at_15, at_32, legend_of_four, route, shot }
import ./playing {
  aim, comes_to_say, heading, hill_shown, is_tracing_open, kick, kicks_left, legend, let_it_settle,
  open_small, play, settings, status,
}

with test_tabs

// A page that has just won First Rise in four, and shows the tracing.
fn won() -> BrowserTab {
  tab = open_small()
  play(tab, route(:first_rise))
  wait(2s)
  tab
}

test "a climb plays itself again with the controls locked, and ends with its tracing" {
  set_time_limit(2m)
  tab = won()
  tab.click("Watch again")
  expect not is_tracing_open(tab)
  for i, shot in route(:first_rise) {
    expect comes_to_say(tab, "Watching: kick {i + 1} of 4")
    wait(500ms)
    expect settings(tab) == "{shot.bearing}, {shot.offset}, {shot.strength}"
    expect kicks_left(tab) == "{10 - i} kicks left"
    expect ["Direction", "Off center", "Strength", "Kick"].all(name => tab.is_disabled(name))
    wait(1s)
    expect kicks_left(tab) == "{9 - i} kicks left"
  }

  expect becomes_true(21s, () => is_tracing_open(tab))
  expect legend(tab) == legend_of_four and heading(tab)[0] == "Home in 4 kicks!"

  // The player's own tracing doesn't come out in its place.
  tab.press("escape")
  wait(3s)
  expect not is_tracing_open(tab) and not tab.is_visible("Stop watching")
  tab.click("See the tracing")
  expect tab.is_visible("On to The Terraces")
}

test "a watched climb can be skipped to its end, watched once more and stopped" {
  set_time_limit(2m)
  tab = won()
  tab.click("Watch again")
  wait(2s)
  tab.click("Skip to the end")
  expect legend(tab) == legend_of_four and not tab.is_visible("Try again")
  tab.click("Watch again")
  expect status(tab) == "Watching: kick 1 of 4"
  if each(true, false) { tab.click("Skip to the end") }
  tab.click("Stop watching")
  wait(3s)
  expect status(tab) == "Home in 4 kicks!" and not is_tracing_open(tab)
}

test "another tab's kick doesn't disturb the watching, and is there afterward" {
  set_time_limit(2m)
  tab = won()
  other = open_small()
  tab.click("Watch again")
  other.click("4. Red Dunes")
  kick(other, shot(10, 100, 32))
  expect comes_to_say(tab, "Watching: kick 2 of 4") and hill_shown(tab)[0] == "First Rise"
  tab.click("Stop watching")
  let_it_settle(tab)
  expect status(tab) == at_15 and tab.value("Strength") == "32"
}

// Plays a whole climb, and goes back to the foot.
fn win(tab: BrowserTab, kicks: [Shot]) {
  play(tab, kicks)
  expect status(tab) == "Home in {kicks.size} kicks!"
  tab.click("Start over")
}

fn best_legend(tab: BrowserTab) -> List<Text> {
  tab.click("Watch your best")
  tab.click("Skip to the end")
  lines = legend(tab)
  tab.press("escape")
  lines
}

test "an old best gets a climb once a win equals it, and keeps that until one beats it" {
  set_time_limit(4m)
  tab = open_small()
  tab.store(:local, "scores", `{"fewest":{"first_rise":4}}`)
  tab.reload()
  tab.click("1. First Rise")
  expect not tab.is_visible("Watch your best")
  win(tab, approach + [shot(315, 100, 100), shot(0, 100, 52)])
  expect not tab.is_visible("Watch your best") and hill_shown(tab)[1] == "Par 4 · Best 4"
  win(tab, approach + [shot(0, 100, 52)])
  expect tab.is_visible("Watch your best")
  win(tab, approach + [shot(0, 100, 100)])
  expect best_legend(tab) == legend_of_four
  win(tab, [shot(180, 100, 85), shot(330, 100, 100), shot(345, 100, 90)])
  expect hill_shown(tab)[1] == "Par 4 · Best 3"

  tab.reload()
  expect not tab.is_visible("Watch your best")
  tab.click("1. First Rise")
  tab.click("Watch your best")
  expect status(tab) == "Watching: kick 1 of 3" and settings(tab) == "180, 100, 85"
}

test "a best's climb that's spoiled is dropped, and the best stands" {
  set_time_limit(2m)
  tab = won()
  good = tab.stored(:local, "best climbs") else panic("the win should be kept")
  for (stored, is_offered) in [
    (good.first_bytes(50), false),
    (good.replace("210", "20"), false),
    (good, true),
  ] {
    tab.store(:local, "best climbs", stored)
    tab.reload()
    tab.click("1. First Rise")
    expect hill_shown(tab)[1] == "Par 4 · Best 4"
      and tab.is_visible("Watch your best") == is_offered
  }
}

test "a best can be watched between kicks, and leaves the climb and the aim as they were" {
  set_time_limit(2m)
  tab = won()
  tab.click("Try again")
  kick(tab, shot(210, 100, 72))
  expect not tab.is_visible("Watch your best")
  let_it_settle(tab)
  aim(tab, shot(17, 100, 23))
  tab.click("Watch your best")
  expect comes_to_say(tab, "Watching: kick 3 of 4")
  tab.click("Stop watching")
  expect status(tab) == at_32
  expect settings(tab) == "17, 100, 23" and kicks_left(tab) == "9 kicks left"
  tab.press("space")
  expect kicks_left(tab) == "8 kicks left"
}

test "the kicks so far can be watched again, and the climb goes on to its own tracing" {
  set_time_limit(2m)
  tab = open_small()
  play(tab, approach)
  aim(tab, shot(0, 100, 52))
  tab.click("Tracing so far")
  tab.click("Watch again")
  expect status(tab) == "Watching: kick 1 of 3" and settings(tab) == "210, 100, 72"
  expect not is_tracing_open(tab) and not tab.is_visible("Tracing so far")
  if each(true, false) { tab.click("Skip to the end") }
  expect becomes_true(60s, () => tab.is_visible("3 kicks so far"))
  expect legend(tab) == legend_of_four[..3] and not tab.is_visible("Keep going")
  tab.click("Stop watching")
  expect not is_tracing_open(tab)
  expect settings(tab) == "0, 100, 52" and kicks_left(tab) == "7 kicks left"

  tab.press("space")
  expect comes_to_say(tab, "Home in 4 kicks!") and not tab.is_visible("Tracing so far")
  wait(2s)
  expect legend(tab) == legend_of_four and tab.is_visible("Try again")
}
