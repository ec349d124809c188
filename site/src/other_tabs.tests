import test_tabs { wait }
import ./helpers { approach, at_32, at_61, kept_on_dunes, legend_of_four, shot }
import ./playing {
  aim, comes_to_say, hill_shown, is_tracing_open, kick, kicks_left, legend, let_it_settle,
  open_small, play, status,
}

with test_tabs

test "a kick made in one tab is spent in both, and giving up in one gives it up in both" {
  set_time_limit(2m)
  (one, other) = (open_small(), open_small())
  other.click("4. Red Dunes")
  kick(one, shot(210, 100, 72))
  expect comes_to_say(other, "Rolling…") and other.is_disabled("Kick")
  expect comes_to_say(other, at_32) and kicks_left(other) == "9 kicks left"
  play(other, approach[1..2])
  expect comes_to_say(one, at_61)
  expect [one, other].all(tab => kicks_left(tab) == "8 kicks left")

  one.click("Start over")
  one.click("Give up")
  wait(1s)
  for tab in [one, other] {
    expect kicks_left(tab) == "10 kicks left"
    tab.reload()
    expect kicks_left(tab) == "10 kicks left"
  }
}

test "a hidden tab has caught up when it's shown, and scores no last kick before it ends" {
  set_time_limit(2m)
  (one, other) = (open_small(), open_small())
  other.hide()
  play(one, approach[..1])
  expect status(other) == at_32
  play(one, approach[1..])
  kick(one, shot(0, 100, 52))
  wait(500ms)
  expect status(one) == "Rolling…" and hill_shown(one)[1] == "Par 4"

  let_it_settle(one)
  other.show()
  expect comes_to_say(other, "Home in 4 kicks!")
  wait(2s)
  expect legend(one) == legend_of_four and legend(other) == legend_of_four
}

test "a tab that has missed a kick can't make it again" {
  set_time_limit(2m)
  ahead = open_small(browser: "ahead")
  stale = open_small()
  for tab in [ahead, stale] { play(tab, approach[..1]) }
  play(ahead, approach[1..2])
  stale.store(:local, "climb", ahead.stored(:local, "climb"), is_heard: false)
  kick(stale, shot(90, 100, 5))
  expect comes_to_say(stale, at_61) and kicks_left(stale) == "8 kicks left"
  expect stale.stored(:local, "climb") == ahead.stored(:local, "climb")
}

test "two tabs that kick at once spend one kick, and agree on it" {
  set_time_limit(2m)
  (one, other) = (open_small(), open_small())
  aim(one, shot(210, 100, 72))
  aim(other, shot(210, 100, 20))
  for tab in [one, other] { tab.press("space") }
  expect [one, other].all(tab => comes_to_say(tab, at_32) and kicks_left(tab) == "9 kicks left")
}

test "a last kick that ends in a tab which missed a new climb doesn't erase that one" {
  set_time_limit(2m)
  tab = open_small()
  play(tab, approach)
  kick(tab, shot(0, 100, 52))
  tab.store(:local, "climb", kept_on_dunes, is_heard: false)
  let_it_settle(tab)
  tab.reload()
  expect hill_shown(tab)[0] == "Red Dunes" and kicks_left(tab) == "9 kicks left"
}

test "a question about giving up outlasts another tab's kick, but not its giving up" {
  set_time_limit(2m)
  (one, other) = (open_small(), open_small())
  play(one, approach[..1])
  expect comes_to_say(other, at_32)
  one.click("4. Red Dunes")
  other.click("Kick")
  wait(500ms)
  expect one.is_visible("Give up this climb?")
  if each(true, false) {
    one.click("Give up")
    expect hill_shown(one)[0] == "Red Dunes"
  } else {
    other.click("Start over")
    other.click("Give up")
  }

  wait(500ms)
  expect not one.is_visible("Give up this climb?") and hill_shown(other)[0] == "First Rise"
  expect [one, other].all(tab => kicks_left(tab) == "10 kicks left")
}

test "a yes doesn't give up a different climb that was begun meanwhile" {
  set_time_limit(2m)
  tab = open_small()
  tab.click("Kick")
  tab.click("Start over")
  tab.store(:local, "climb", kept_on_dunes, is_heard: each(true, false))
  tab.click("Give up")
  expect hill_shown(tab)[0] == "Red Dunes" and kicks_left(tab) == "9 kicks left"
}

test "a climb that couldn't be kept and another tab's don't cost each other a kick" {
  set_time_limit(2m)
  (one, other) = (open_small(), open_small())
  one.set_storage_full(true)
  play(one, approach[..2])
  one.set_storage_full(false)
  play(other, approach[..1])
  expect status(one) == at_61
  play(one, approach[2..])
  expect kicks_left(one) == "7 kicks left" and kicks_left(other) == "9 kicks left"
  one.reload()
  expect one.browser_messages() == ["Leave site?"] and status(one) == at_32
}

test "the tracing so far closes when another tab kicks or gives up" {
  set_time_limit(2m)
  (one, other) = (open_small(), open_small())
  play(one, approach[..1])
  expect comes_to_say(other, at_32)
  one.click("Tracing so far")
  if each(true, false) { one.hide() }
  kick(other, shot(0, 100, 72))
  wait(500ms)
  one.show()
  expect not is_tracing_open(one)
  expect comes_to_say(one, at_61) and not is_tracing_open(one)
  one.click("Tracing so far")
  expect one.is_visible("2 kicks so far") and legend(one) == legend_of_four[..2]

  other.click("Start over")
  other.click("Give up")
  wait(500ms)
  expect not is_tracing_open(one) and not one.is_visible("Tracing so far")
  one.press("space")
  expect kicks_left(one) == "9 kicks left"
}

test "a tab that has missed a kick doesn't show a tracing without it" {
  set_time_limit(2m)
  ahead = open_small(browser: "ahead")
  stale = open_small()
  for tab in [ahead, stale] { play(tab, approach[..1]) }
  play(ahead, approach[1..2])
  stale.store(:local, "climb", ahead.stored(:local, "climb"), is_heard: false)
  stale.click("Tracing so far")
  expect not is_tracing_open(stale) and comes_to_say(stale, at_61)
  stale.click("Tracing so far")
  expect legend(stale) == legend_of_four[..2]
}
