import test_tabs { BrowserTab, css }
import ./playing { approach, kicks_left, open_phone, play, settings }

with test_tabs

test "a pinch on the hill costs nothing, and one finger then kicks as usual" {
  set_time_limit(2m)
  tab = open_phone(390, 800)
  play(tab, approach)
  hill = css(".scene")
  for (first, last) in [(1, 2), (2, 1)] {
    for moves_on in [false, true] {
      tab.finger_down(hill, 170.0, 200.0)
      tab.finger_down(hill, 220.0, 200.0, finger: 2)
      tab.finger_move(hill, 110.0, 200.0)
      tab.finger_move(hill, 280.0, 200.0, finger: 2)
      tab.finger_up(finger: first)
      if moves_on { tab.finger_move(hill, 20.0, 300.0, finger: last) }
      tab.finger_up(finger: last)
      expect kicks_left(tab) == "7 kicks left" and settings(tab) == "142, 100, 52"
    }
  }

  tab.finger_down(hill, 300.0, 200.0)
  tab.finger_move(hill, 160.0, 200.0)
  tab.finger_up()
  expect kicks_left(tab) == "6 kicks left" and tab.value("Strength") == "71"
}
