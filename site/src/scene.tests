import test_tabs { css }
import ./helpers { approach, shot }
import ./playing { kicks_left, let_it_settle, open_phone, play, settings }

with test_tabs

test "a pinch on the hill costs nothing, and one finger then kicks as usual" {
  set_time_limit(2m)
  tab = open_phone(390, 800)
  play(tab, approach)
  hill = css(".scene")
  for (first, last) in [(1, 2), (2, 1)] {
    for moves_on in [false, true] {
      tab.finger_down(hill, 170.0, 200.0)
      tab.finger_down(hill, 220.0, 200.0, finger: 2)
      tab.finger_move(hill, 110.0, 200.0)
      tab.finger_move(hill, 280.0, 200.0, finger: 2)
      tab.finger_up(finger: first)
      if moves_on { tab.finger_move(hill, 20.0, 300.0, finger: last) }
      tab.finger_up(finger: last)
      expect kicks_left(tab) == "7 kicks left" and settings(tab) == "142, 100, 52"
    }
  }

  tab.finger_down(hill, 300.0, 200.0)
  tab.finger_move(hill, 160.0, 200.0)
  tab.finger_up()
  expect kicks_left(tab) == "6 kicks left" and tab.value("Strength") == "71"
}

// A finger pulls on the hill. Another lands before that one does, before it moves or after, and is
// lifted before it or after.
type Moment = first | second | mid_pull

test "a pull kicks only if no other finger came down, except on the close-up" {
  set_time_limit(3m)
  place = each(".scene", ".sky button", "h1", ".checks", ".packer")
  tab = open_phone(390, 800)
  play(tab, [shot(0, 0, 1)])
  var left = 9
  for moment in Moment.all {
    for order in [[1, 2], [2, 1]] {
      tab.type("Strength", "5")
      if moment == :first { tab.finger_down(css(place), 20.0, 10.0, finger: 2) }
      tab.finger_down(css(".scene"), 200.0, 200.0)
      if moment == :second { tab.finger_down(css(place), 20.0, 10.0, finger: 2) }
      tab.finger_move(css(".scene"), 181.0, 200.0)
      if moment == :mid_pull { tab.finger_down(css(place), 20.0, 10.0, finger: 2) }
      strength = if place == ".packer" { "2" } else { "5" }
      expect tab.value("Strength") == strength
      for finger in order { tab.finger_up(finger: finger) }
      if place == ".packer" { left -= 1 }
      expect kicks_left(tab) == "{left} kicks left" and tab.value("Strength") == strength
      let_it_settle(tab)
    }
  }
}

test "after a pinch, no finger pulls until all have left the hill" {
  tab = open_phone(390, 800)
  hill = css(".scene")
  tab.finger_down(hill, 300.0, 200.0)
  tab.finger_down(hill, 250.0, 200.0, finger: 2)
  tab.finger_up()
  tab.finger_down(hill, 300.0, 250.0, finger: 3)
  if each(true, false) { tab.finger_up(finger: 2) }
  tab.finger_move(hill, 160.0, 250.0, finger: 3)
  tab.finger_up(finger: 3)
  expect kicks_left(tab) == "10 kicks left" and tab.value("Strength") == "55"
}

test "a finger that came down while the ball was rolling still counts" {
  tab = open_phone(390, 800)
  tab.tap("Kick")
  tab.finger_down(css(".scene"), 170.0, 200.0)
  let_it_settle(tab)
  tab.finger_down(css(".scene"), 220.0, 200.0, finger: 2)
  tab.finger_move(css(".scene"), 320.0, 200.0, finger: 2)
  for finger in [2, 1] { tab.finger_up(finger: finger) }
  expect kicks_left(tab) == "9 kicks left" and tab.value("Strength") == "55"
}
