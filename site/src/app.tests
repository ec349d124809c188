import test_tabs { css, wait }
import ./helpers { approach, at_32, rolled_off, shot }
import ./playing { aim, hill_shown, kick, kicks_left, let_it_settle, open_game, play, status }

with test_tabs

test "a kick uses one attempt, and locks the controls until the ball parks" {
  tab = open_game()
  expect kicks_left(tab) == "10 kicks left"
  aim(tab, shot(210, 100, 72))
  tab.double_click("Kick")
  expect status(tab) == "Rolling…" and kicks_left(tab) == "9 kicks left"
  expect ["Direction", "Off center", "Strength", "Kick"].all(name => tab.is_disabled(name))
  let_it_settle(tab)

  // It has gone 17.78 of the 53.91 from the foot to the hollow, which is rounded down.
  expect status(tab) == at_32
  expect kicks_left(tab) == "9 kicks left" and tab.count(css(".pips .spent")) == 1
  expect tab.is_enabled("Direction") and tab.is_enabled("Kick")
}

test "a plain ball rolls back" {
  tab = open_game()
  play(tab, [shot(0, 0, 100)])
  expect status(tab) == rolled_off
}

test "a ball that hesitates is still rolling, and the controls stay locked while it topples" {
  tab = open_game()
  kick(tab, shot(0, 100, 91))

  // By now it has hung for over a quarter of a second, with its pebble near the top.
  wait(5s)
  expect status(tab) == "Rolling…"
  expect ["Direction", "Off center", "Strength", "Kick"].all(name => tab.is_disabled(name))
  let_it_settle(tab)
  expect status(tab) == "Parked on 10° earth, 26% of the way up."
  expect tab.value("Direction").to_int() is some(151..=155)
  expect kicks_left(tab) == "9 kicks left"
}

test "a ball that only hesitates at the lip of the hollow wins nothing" {
  set_time_limit(2m)
  tab = open_game()
  for i, percent in [32, 61, 80] {
    play(tab, [approach[i]])
    expect status(tab).ends_with(", {percent}% of the way up.")
  }

  play(tab, [shot(65, 60, 49)])
  expect status(tab) == rolled_off
  expect kicks_left(tab) == "6 kicks left"
  expect hill_shown(tab) == ["First Rise", "Par 4"]
  expect tab.stored(:local, "scores") is none
}

// Its 3.7 seconds are played at their own pace.
test "a ball that rests against the clay gives the controls back without a wait" {
  tab = open_game()
  tab.click("3. Waterhole Bank")
  kick(tab, shot(267, 43, 33))
  wait(5s)
  expect status(tab) == "Parked on 9° grass, 13% of the way up." and tab.is_enabled("Kick")
  expect tab.texts(css(".checks .met dd")) == ["Over the contact", "Holds on 9° grass"]
}

test "pressing things at random breaks nothing" {
  set_time_limit(2m)
  open_game().run_random_steps(60)
}
