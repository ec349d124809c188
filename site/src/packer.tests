import test_tabs { BrowserTab, css, wait }
import ./helpers { at_32, shot }
import ./playing { kick, kicks_left, let_it_settle, open_game, open_phone, play, status }

with test_tabs

// Points at a place in the close-up, given in ball radii from the ball's center.
fn point_in_ball(tab: BrowserTab, x: F64, y: F64) {
  side = tab.bounding_box(css(".packer")).width
  tab.point_at(css(".packer"), side * (0.5 + 0.4 * x), side * (0.45 - 0.4 * y))
}

fn packed(tab: BrowserTab) -> (Text, Text) { (tab.value("Off center"), tab.value("Direction")) }

test "the pebble follows a drag in the close-up, and is drawn where it's left" {
  tab = open_game()
  point_in_ball(tab, 0.0, -0.3)
  expect packed(tab) == ("100", "300")
  tab.pointer_down()
  point_in_ball(tab, 0.39, 0.0)
  tab.pointer_up()
  point_in_ball(tab, -0.5, 0.0)
  expect packed(tab) == ("50", "90")

  wait(1s)
  side = tab.bounding_box(css(".packer")).width
  expect tab.color_at(css(".packer"), side * 0.656, side * 0.45).b > 220
  expect tab.color_at(css(".packer"), side * 0.344, side * 0.45).b < 120
}

test "the pebble can't be dragged while the ball rolls, or by a press that began then" {
  tab = open_game()
  kick(tab, shot(210, 100, 72))
  point_in_ball(tab, 0.2, 0.0)
  tab.pointer_down()
  point_in_ball(tab, 0.0, 0.2)
  let_it_settle(tab)
  point_in_ball(tab, 0.0, 0.3)
  tab.pointer_up()
  expect tab.value("Off center") == "100"
  expect status(tab) == at_32
}

test "a second finger on the close-up doesn't take the pebble from the first" {
  tab = open_phone(1280, 800)
  side = tab.bounding_box(css(".packer")).width
  tab.finger_down(css(".packer"), side * 0.656, side * 0.45)
  tab.finger_down(css(".packer"), side * 0.1, side * 0.9, finger: 2)
  expect packed(tab) == ("50", "90")
  tab.finger_up(finger: 2)
  tab.finger_move(css(".packer"), side * 0.5, side * 0.05)
  expect packed(tab) == ("100", "0")
}

test "a parked ball shows balance and grip, and moving the pebble tips it but costs no kick" {
  tab = open_game()
  play(tab, [shot(210, 100, 72)])
  expect tab.texts(css(".checks .met dd")) == ["Over the contact", "Holds on 13° grass"]

  // The weight is 0.39 from the center, and has to be sin 13° ahead of it: 35° from straight down.
  expect ["144", "145", "146"].has(tab.value("Direction"))
  tab.type("Direction", "90")
  expect tab.texts(css(".checks dd")) == ["Tips forward", "Holds on 13° grass"]
  expect tab.count(css(".checks .met")) == 1
  tab.type("Direction", "180")
  wait(2s)
  expect tab.texts(css(".checks dd"))[0] == "Tips backward"
  expect kicks_left(tab) == "9 kicks left"
}
