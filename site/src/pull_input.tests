import test_tabs { BrowserTab, css }
import ./helpers { approach, in_four, shot }
import ./playing { kicks_left, let_it_settle, open_game, open_phone, play, settings }

with test_tabs

// Presses on the hill and pulls back far enough for a strength of 60.
fn pull_back(tab: BrowserTab) {
  tab.point_at(css(".scene"), 600.0, 100.0)
  tab.pointer_down()
  tab.point_at(css(".scene"), 434.0, 100.0)
}

test "pulling back on the hill chooses a strength, and letting go kicks" {
  tab = open_game()
  pull_back(tab)
  expect tab.value("Strength") == "60" and kicks_left(tab) == "10 kicks left"
  tab.pointer_up()
  expect tab.value("Strength") == "60" and kicks_left(tab) == "9 kicks left"
}

test "a tap, a pull that's eased off and a pull that's escaped cost nothing" {
  tab = open_game()
  tab.click(css(".scene"))
  pull_back(tab)
  tab.point_at(css(".scene"), 595.0, 100.0)
  tab.pointer_up()
  pull_back(tab)
  tab.press("escape")
  tab.pointer_up()
  expect tab.value("Strength") == "55" and kicks_left(tab) == "10 kicks left"
}

test "a pull is given up when its tab is hidden" {
  tab = open_game()
  pull_back(tab)
  expect tab.value("Strength") == "60"
  tab.hide()
  tab.show()
  tab.pointer_up()
  expect tab.value("Strength") == "55" and kicks_left(tab) == "10 kicks left"
}

test "a pull doesn't outlast a new round, or a climb that's watched" {
  tab = open_game()
  pull_back(tab)
  expect tab.value("Strength") == "60"
  if each(true, false) {
    tab.press_in("4. Red Dunes", "enter")
  } else {
    tab.visit("/#{in_four}")
    tab.press_in("Stop watching", "enter")
  }

  expect tab.value("Strength") == "55"
  tab.pointer_up()
  expect kicks_left(tab) == "10 kicks left"
}

test "an interrupted touch doesn't kick" {
  tab = open_phone(1280, 800)
  tab.finger_down(css(".scene"), 600.0, 100.0)
  tab.finger_move(css(".scene"), 434.0, 100.0)
  expect tab.value("Strength") == "60"
  tab.cancel_touch()
  expect tab.value("Strength") == "55" and kicks_left(tab) == "10 kicks left"
}

test "an arrow key in a pull that's then given up leaves the strength as it was" {
  tab = open_game()
  pull_back(tab)
  tab.press("up")
  tab.press("escape")
  expect tab.value("Strength") == "55"
}

test "Space in the middle of a pull makes one kick, and not another on letting go" {
  tab = open_game()
  pull_back(tab)
  tab.press("space")
  let_it_settle(tab)
  tab.pointer_up()
  expect kicks_left(tab) == "9 kicks left"
}

type Stray = nothing | tap | swipe | key

// What a drag on one canvas has chosen after each of its steps, with a stray input between them.
fn dragged(canvas: Str, stray: Stray) -> List<Text> {
  tab = open_phone(1280, 800)
  slider = if canvas == css(".packer") { "Direction" } else { "Strength" }
  var chosen = List<Text>()
  tab.finger_down(canvas, 150.0, 20.0)
  for (x, y) in [(100.0, 120.0), (20.0, 90.0)] {
    tab.finger_move(canvas, x, y)
    match stray {
      :nothing => {}
      :key => tab.press("down")
      :tap | :swipe => {
        tab.finger_down(canvas, 10.0, 10.0, finger: 2)
        if stray == :swipe { tab.finger_move(canvas, 140.0, 140.0, finger: 2) }
        tab.finger_up(finger: 2)
      }
    }

    chosen.push(tab.value(slider))
  }

  tab.cancel_touch()
  chosen.push(tab.value(slider))
  tab.close()
  chosen
}

test "a drag goes the same way whatever strays in, except that a second finger gives up a pull" {
  set_time_limit(2m)
  canvas = css(each(".packer", ".scene"))
  alone = dragged(canvas, :nothing)
  expect alone[0] != alone[1]
  for stray in Stray.all[1..] {
    is_given_up = canvas == css(".scene") and stray != :key
    expect dragged(canvas, stray) == if is_given_up { List<Text>.filled(3, "55") } else { alone }
  }
}

test "a pinch on the hill costs nothing, and one finger then kicks as usual" {
  set_time_limit(2m)
  tab = open_phone(390, 800)
  play(tab, approach)
  hill = css(".scene")
  for (first, last) in [(1, 2), (2, 1)] {
    for moves_on in [false, true] {
      tab.finger_down(hill, 170.0, 200.0)
      tab.finger_down(hill, 220.0, 200.0, finger: 2)
      tab.finger_move(hill, 110.0, 200.0)
      tab.finger_move(hill, 280.0, 200.0, finger: 2)
      tab.finger_up(finger: first)
      if moves_on { tab.finger_move(hill, 20.0, 300.0, finger: last) }
      tab.finger_up(finger: last)
      expect kicks_left(tab) == "7 kicks left" and settings(tab) == "142, 100, 52"
    }
  }

  tab.finger_down(hill, 300.0, 200.0)
  tab.finger_move(hill, 160.0, 200.0)
  tab.finger_up()
  expect kicks_left(tab) == "6 kicks left" and tab.value("Strength") == "71"
}

// A finger pulls on the hill. Another lands before that one does, before it moves or after, and is
// lifted before it or after.
type Moment = first | second | mid_pull

test "a pull kicks only if no other finger came down, except on the close-up" {
  set_time_limit(3m)
  place = each(".scene", ".sky button", "h1", ".checks", ".packer")
  tab = open_phone(390, 800)
  play(tab, [shot(0, 0, 1)])
  var left = 9
  for moment in Moment.all {
    for order in [[1, 2], [2, 1]] {
      tab.type("Strength", "5")
      if moment == :first { tab.finger_down(css(place), 20.0, 10.0, finger: 2) }
      tab.finger_down(css(".scene"), 200.0, 200.0)
      if moment == :second { tab.finger_down(css(place), 20.0, 10.0, finger: 2) }
      tab.finger_move(css(".scene"), 181.0, 200.0)
      if moment == :mid_pull { tab.finger_down(css(place), 20.0, 10.0, finger: 2) }
      shown = if place == ".packer" { "2" } else { "5" }
      expect tab.value("Strength") == shown
      for finger in order { tab.finger_up(finger: finger) }
      if place == ".packer" { left -= 1 }
      expect kicks_left(tab) == "{left} kicks left" and tab.value("Strength") == shown
      let_it_settle(tab)
    }
  }
}

test "after a pinch, no finger pulls until all have left the hill" {
  tab = open_phone(390, 800)
  hill = css(".scene")
  tab.finger_down(hill, 300.0, 200.0)
  tab.finger_down(hill, 250.0, 200.0, finger: 2)
  tab.finger_up()
  tab.finger_down(hill, 300.0, 250.0, finger: 3)
  if each(true, false) { tab.finger_up(finger: 2) }
  tab.finger_move(hill, 160.0, 250.0, finger: 3)
  tab.finger_up(finger: 3)
  expect kicks_left(tab) == "10 kicks left" and tab.value("Strength") == "55"
}

test "a finger that came down while the ball was rolling still counts" {
  tab = open_phone(390, 800)
  tab.tap("Kick")
  tab.finger_down(css(".scene"), 170.0, 200.0)
  let_it_settle(tab)
  tab.finger_down(css(".scene"), 220.0, 200.0, finger: 2)
  tab.finger_move(css(".scene"), 320.0, 200.0, finger: 2)
  for finger in [2, 1] { tab.finger_up(finger: finger) }
  expect kicks_left(tab) == "9 kicks left" and tab.value("Strength") == "55"
}
