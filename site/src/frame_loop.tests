import test_tabs { wait }
import ./helpers { at_32, shot }
import ./playing { aim, kick, kicks_left, let_it_settle, open_small, play, status }

with test_tabs

test "a kick that hops ends the same way at any frame rate" {
  set_time_limit(3m)
  tab = open_small(frame_rate: each(2, 7, 60))
  play(tab, [shot(210, 100, 72)])
  expect status(tab) == at_32
  expect tab.value("Direction") == "144" and kicks_left(tab) == "9 kicks left"
}

// It has 694 ticks, or 2.89 seconds. At neither rate is a frame a whole number of ticks.
test "a short kick takes its own time, on a slow screen or a fast one" {
  set_time_limit(3m)
  tab = open_small(frame_rate: each(23, 144))
  aim(tab, shot(0, 0, 5))
  wait(300ms)
  tab.click("Kick")
  wait(2750ms)
  expect status(tab) == "Rolling…"
  wait(250ms)
  expect status(tab) == "Parked on level grass, 3% of the way up."
}

// Its first 4 seconds take 4, the next 4.5 take 2.75 as it speeds up, and the last 11.5 take 4.6.
test "a kick that drags on is played faster, and still gets its twenty seconds" {
  tab = open_small(frame_rate: 8)
  tab.click("3. Waterhole Bank")
  kick(tab, shot(0, 30, 87))
  wait(11s)
  expect status(tab) == "Rolling…"
  wait(750ms)
  expect status(tab) == "It wouldn't settle. She has carried it back to where she kicked it."
}

test "a kick waits while its tab is hidden, and then ends as it would have" {
  tab = open_small()
  kick(tab, shot(210, 100, 72))
  for absence in [2s, 30s, 24h] {
    wait(500ms)
    tab.hide()
    wait(absence)
    tab.show()
    wait(500ms)
    expect status(tab) == "Rolling…"
  }

  let_it_settle(tab)
  expect status(tab) == at_32
  expect tab.value("Direction") == "144" and kicks_left(tab) == "9 kicks left"
}
