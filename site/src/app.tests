import test_tabs { BrowserTab, TestColor, css, wait }
import ./helpers { approach, at_32, rolled_off, route, shot }
import ./hills { Hill }
import ./measuring { ball_box, expect_apart_inside, map_box, window_box }
import ./playing {
  aim, hill_shown, kick, kicks_left, let_it_settle, open_game, open_phone, play, status,
}

with test_tabs

test "a kick uses one attempt, and locks the controls until the ball parks" {
  tab = open_game()
  expect kicks_left(tab) == "10 kicks left"
  aim(tab, shot(210, 100, 72))
  tab.double_click("Kick")
  expect status(tab) == "Rolling…" and kicks_left(tab) == "9 kicks left"
  expect ["Direction", "Off center", "Strength", "Kick"].all(name => tab.is_disabled(name))
  let_it_settle(tab)

  // It has gone 17.78 of the 53.91 from the foot to the hollow, which is rounded down.
  expect status(tab) == at_32
  expect kicks_left(tab) == "9 kicks left" and tab.count(css(".pips .spent")) == 1
  expect tab.is_enabled("Direction") and tab.is_enabled("Kick")
}

test "a plain ball rolls back" {
  tab = open_game()
  play(tab, [shot(0, 0, 100)])
  expect status(tab) == rolled_off
}

test "a ball that hesitates is still rolling, and the controls stay locked while it topples" {
  tab = open_game()
  kick(tab, shot(0, 100, 91))

  // By now it has hung for over a quarter of a second, with its pebble near the top.
  wait(5s)
  expect status(tab) == "Rolling…"
  expect ["Direction", "Off center", "Strength", "Kick"].all(name => tab.is_disabled(name))
  let_it_settle(tab)
  expect status(tab) == "Parked on 10° earth, 26% of the way up."
  expect tab.value("Direction").to_int() is some(151..=155)
  expect kicks_left(tab) == "9 kicks left"
}

test "a ball that only hesitates at the lip of the hollow wins nothing" {
  set_time_limit(2m)
  tab = open_game()
  for i, percent in [32, 61, 80] {
    play(tab, [approach[i]])
    expect status(tab).ends_with(", {percent}% of the way up.")
  }

  play(tab, [shot(65, 60, 49)])
  expect status(tab) == rolled_off
  expect kicks_left(tab) == "6 kicks left"
  expect hill_shown(tab) == ["First Rise", "Par 4"]
  expect tab.stored(:local, "scores") is none
}

// Its 3.7 seconds are played at their own pace.
test "a ball that rests against the clay gives the controls back without a wait" {
  tab = open_game()
  tab.click("3. Waterhole Bank")
  kick(tab, shot(267, 43, 33))
  wait(5s)
  expect status(tab) == "Parked on 9° grass, 13% of the way up." and tab.is_enabled("Kick")
  expect tab.texts(css(".checks .met dd")) == ["Over the contact", "Holds on 9° grass"]
}

// Points at a place in the close-up, given in ball radii from the ball's center.
fn point_in_ball(tab: BrowserTab, x: F64, y: F64) {
  side = tab.bounding_box(css(".packer")).width
  tab.point_at(css(".packer"), side * (0.5 + 0.4 * x), side * (0.45 - 0.4 * y))
}

fn pebble(tab: BrowserTab) -> (Text, Text) { (tab.value("Off center"), tab.value("Direction")) }

test "the pebble follows a drag in the close-up, and is drawn where it's left" {
  tab = open_game()
  point_in_ball(tab, 0.0, -0.3)
  expect pebble(tab) == ("100", "300")
  tab.pointer_down()
  point_in_ball(tab, 0.39, 0.0)
  tab.pointer_up()
  point_in_ball(tab, -0.5, 0.0)
  expect pebble(tab) == ("50", "90")

  wait(1s)
  side = tab.bounding_box(css(".packer")).width
  expect tab.color_at(css(".packer"), side * 0.656, side * 0.45).b > 220
  expect tab.color_at(css(".packer"), side * 0.344, side * 0.45).b < 120
}

test "the pebble can't be dragged while the ball rolls, or by a press that began then" {
  tab = open_game()
  kick(tab, shot(210, 100, 72))
  point_in_ball(tab, 0.2, 0.0)
  tab.pointer_down()
  point_in_ball(tab, 0.0, 0.2)
  let_it_settle(tab)
  point_in_ball(tab, 0.0, 0.3)
  tab.pointer_up()
  expect tab.value("Off center") == "100"
  expect status(tab) == at_32
}

test "a parked ball shows balance and grip, and moving the pebble tips it but costs no kick" {
  tab = open_game()
  play(tab, [shot(210, 100, 72)])
  expect tab.texts(css(".checks .met dd")) == ["Over the contact", "Holds on 13° grass"]

  // The weight is 0.39 from the center, and has to be sin 13° ahead of it: 35° from straight down.
  expect ["144", "145", "146"].has(tab.value("Direction"))
  tab.type("Direction", "90")
  expect tab.texts(css(".checks dd")) == ["Tips forward", "Holds on 13° grass"]
  expect tab.count(css(".checks .met")) == 1
  tab.type("Direction", "180")
  wait(2s)
  expect tab.texts(css(".checks dd"))[0] == "Tips backward"
  expect kicks_left(tab) == "9 kicks left"
}

// The color in the scene at a place that's given in radii from where the ball starts.
fn color_near_start(tab: BrowserTab, x: F64, y: F64) -> TestColor {
  box = tab.bounding_box(css(".scene"))
  scale = min(box.width / 25.0, box.height / 15.5)
  tab.color_at(css(".scene"), box.width * 0.2 + x * scale, box.height * 0.7 - y * scale)
}

test "the perches are marked on the hill, and move with the pebble" {
  tab = open_game()
  aim(tab, shot(90, 100, 5))
  wait(1s)

  // On the 10° slope, the pebble balances 26.4° short of the bottom. From 90°, that's a turn of
  // 7.39 radians, which with the bend is 7.57 along the ground. The mark is 0.95 under that.
  expect color_near_start(tab, 7.66, -1.01).g > 220
  tab.type("Direction", "270")
  wait(1s)
  expect color_near_start(tab, 7.66, -1.01).g < 120
  expect color_near_start(tab, 4.57, -1.56).g > 220
}

// Presses on the hill and pulls back far enough for a strength of 60.
fn pull_back(tab: BrowserTab) {
  tab.point_at(css(".scene"), 600.0, 100.0)
  tab.pointer_down()
  tab.point_at(css(".scene"), 434.0, 100.0)
}

test "pulling back on the hill chooses a strength, and letting go kicks" {
  tab = open_game()
  pull_back(tab)
  expect tab.value("Strength") == "60" and kicks_left(tab) == "10 kicks left"
  tab.pointer_up()
  expect tab.value("Strength") == "60" and kicks_left(tab) == "9 kicks left"
}

test "a tap, a pull that's eased off and a pull that's escaped cost nothing" {
  tab = open_game()
  tab.click(css(".scene"))
  pull_back(tab)
  tab.point_at(css(".scene"), 595.0, 100.0)
  tab.pointer_up()
  pull_back(tab)
  tab.press("escape")
  tab.pointer_up()
  expect tab.value("Strength") == "55" and kicks_left(tab) == "10 kicks left"
}

test "an interrupted touch doesn't kick" {
  tab = open_phone(1280, 800)
  tab.finger_down(css(".scene"), 600.0, 100.0)
  tab.finger_move(css(".scene"), 434.0, 100.0)
  expect tab.value("Strength") == "60"
  tab.cancel_touch()
  expect tab.value("Strength") == "55" and kicks_left(tab) == "10 kicks left"
}

test "a second finger on the close-up doesn't take the pebble from the first" {
  tab = open_phone(1280, 800)
  side = tab.bounding_box(css(".packer")).width
  tab.finger_down(css(".packer"), side * 0.656, side * 0.45)
  tab.finger_down(css(".packer"), side * 0.1, side * 0.9, finger: 2)
  expect pebble(tab) == ("50", "90")
  tab.finger_up(finger: 2)
  tab.finger_move(css(".packer"), side * 0.5, side * 0.05)
  expect pebble(tab) == ("100", "0")
}

test "an arrow key in a pull that's then given up leaves the strength as it was" {
  tab = open_game()
  pull_back(tab)
  tab.press("up")
  tab.press("escape")
  expect tab.value("Strength") == "55"
}

type Stray = nothing | tap | swipe | key

// What a drag on one canvas has chosen after each of its steps, with a stray input between them.
fn dragged(canvas: Str, stray: Stray) -> List<Text> {
  tab = open_phone(1280, 800)
  slider = if canvas == css(".packer") { "Direction" } else { "Strength" }
  var chosen = List<Text>()
  tab.finger_down(canvas, 150.0, 20.0)
  for (x, y) in [(100.0, 120.0), (20.0, 90.0)] {
    tab.finger_move(canvas, x, y)
    match stray {
      :nothing => {}
      :key => tab.press("down")
      :tap | :swipe => {
        tab.finger_down(canvas, 10.0, 10.0, finger: 2)
        if stray == :swipe { tab.finger_move(canvas, 140.0, 140.0, finger: 2) }
        tab.finger_up(finger: 2)
      }
    }

    chosen.push(tab.value(slider))
  }

  tab.cancel_touch()
  chosen.push(tab.value(slider))
  tab.close()
  chosen
}

test "a drag goes the same way whatever strays in, except that a second finger gives up a pull" {
  set_time_limit(2m)
  canvas = css(each(".packer", ".scene"))
  alone = dragged(canvas, :nothing)
  expect alone[0] != alone[1]
  for stray in Stray.all[1..] {
    is_given_up = canvas == css(".scene") and stray != :key
    expect dragged(canvas, stray) == if is_given_up { List<Text>.filled(3, "55") } else { alone }
  }
}

test "Space in the middle of a pull makes one kick, and not another on letting go" {
  tab = open_game()
  pull_back(tab)
  tab.press("space")
  let_it_settle(tab)
  tab.pointer_up()
  expect kicks_left(tab) == "9 kicks left"
}

test "the keys aim and kick, but not while the ball rolls or by being held down" {
  tab = open_game()
  for key in ["left", "left", "right", "i", "i", "o", "up", "up", "down"] { tab.press(key) }
  expect pebble(tab) == ("90", "295") and tab.value("Strength") == "57"
  tab.key_down("space")
  for key in ["i", "up"] { tab.press(key) }
  let_it_settle(tab)
  tab.key_repeat("space")
  tab.key_up("space")
  expect tab.value("Off center") == "90" and tab.value("Strength") == "57"
  expect kicks_left(tab) == "9 kicks left"
}

test "an arrow key moves only the slider that has the focus, and keys work after a click on Kick" {
  tab = open_game()
  tab.press_in("Strength", "right")
  expect tab.value("Strength") == "56" and tab.value("Direction") == "300"
  tab.click("Kick")
  let_it_settle(tab)
  expect status(tab).starts_with("Parked on 13° grass")
  tab.press("space")
  expect kicks_left(tab) == "8 kicks left"
}

test "the hill and all the controls fit on a phone, either way up, and on a tablet" {
  tab = open_game()
  for (width, height) in [(360, 680), (844, 390), (820, 1100)] {
    tab.resize(width, height)
    expect not tab.overflows_horizontally(css("html"))
    expect tab.bounding_box(css(".scene")).height >= 240.0
    for control in [css(".packer"), "Direction", "Strength", "Kick", "Help"] {
      box = tab.bounding_box(control)
      expect box.x + box.width <= F64(width) and box.y + box.height <= F64(height)
    }
  }
}

// Whether any words are laid over the ball.
fn is_ball_covered(tab: BrowserTab) -> Bool {
  ball = ball_box(tab)
  tab.bounding_boxes(css(".stage > :not(canvas)")).any(words => words.overlaps(ball))
}

test "the first hint doesn't hide the ball on a phone" {
  tab = open_game()
  tab.resize(360, 640)
  expect not is_ball_covered(tab)
}

test "on any hill and any size of screen, the ball and the header can be seen" {
  set_time_limit(2m)
  tab = open_game()
  for hill in 1..=6 {
    tab.click(css("nav > :nth-child({hill})"))
    for (width, height) in [
      (320, 568), (375, 553), (412, 780), (667, 331), (844, 340), (1280, 600),
    ] {
      tab.resize(width, height)
      expect not is_ball_covered(tab)
      expect_apart_inside(window_box(width, height), tab.bounding_boxes(css("h1, header button")))
    }
  }
}

// Every part of the game is inside the window, none is over another, and nothing scrolls.
fn expect_all_in_view(tab: BrowserTab, hill: Hill, width: Int, height: Int) {
  expect tab.bounding_boxes(css("input, .packer, .checks dd, .kicks-left, .kick")).size == 8
  parts = [map_box(tab, hill), ball_box(tab)] + tab.bounding_boxes(
    css(
      "h1, .hill, button, .sky p, .commentary, .packer, .checks :is(dt, dd), .slider, .kicks-left"
    )
  )

  expect_apart_inside(window_box(width, height), parts)
  controls = tab.bounding_box(css(".controls"))
  expect controls.y + controls.height <= F64(height) and not tab.overflows_horizontally(css("html"))
}

test "on a short phone, the whole game is in view, with nothing over the map or the ball" {
  set_time_limit(2m)
  (width, height) = each((375, 553), (360, 560))
  tab = open_phone(width, height)
  expect_all_in_view(tab, :first_rise, width, height)
  play(tab, route(:first_rise))
  expect_all_in_view(tab, :first_rise, width, height)
  wait(2s)
  tab.tap("Try again")
  wait(1s)
  expect_all_in_view(tab, :first_rise, width, height)
  play(tab, [shot(210, 100, 72)])
  expect tab.texts(css(".sky button")) == ["Watch your best", "Tracing so far"]
  expect_all_in_view(tab, :first_rise, width, height)

  for _ in 0..3 { tab.visit("/#climb=") }
  parts = [map_box(tab, :first_rise), ball_box(tab)]
    + tab.bounding_boxes(css("header button, .sky button, .controls"))
  for notice in tab.bounding_boxes(css(".toast")) {
    expect not parts.any(part => part.overlaps(notice))
  }
}

// The heights go by eights, so they include each one at which the layout changes.
test "on any hill, the whole game is in view on every upright phone from the shortest up" {
  set_time_limit(3m)
  width = each(360, 375, 430)
  tab = open_phone(width, 553)
  for hill in Hill.all {
    tab.resize(width, 553)
    tab.click("{Int(hill) + 1}. {hill.title}")
    expect_all_in_view(tab, hill, width, 553)
  }

  for height in 560..=800 by 8 {
    tab.resize(width, height)
    expect_all_in_view(tab, :star_ridge, width, height)
  }
}

test "pressing things at random breaks nothing" {
  set_time_limit(2m)
  open_game().run_random_steps(60)
}

fn is_white(color: TestColor) -> Bool { min(color.r, min(color.g, color.b)) > 225 }

test "the dots follow the pebble's path, as far as the chosen strength takes it" {
  tab = open_game()
  tab.resize(1400, 1000)
  tab.type("Off center", "0")
  tab.type("Strength", "40")
  wait(1s)

  // A plain ball of inertia 0.207 sets off at 10.46 radii a second, and grass slows it by 2.55 each
  // second. There's a dot every thirtieth of a second, so the fifth is 1.707 along.
  expect is_white(color_near_start(tab, 1.707, 0.0))
  tab.type("Strength", "50")
  wait(1s)
  expect not is_white(color_near_start(tab, 1.707, 0.0))
}

test "the map shows where the ball is" {
  tab = open_game()
  wait(1s)

  // The map has 3.11 pixels to a radius. The foot is 8 along and 0.5 up, and the kick ends 25.5
  // along and 3.4 up.
  expect is_white(tab.color_at(css(".scene"), 47.0, 69.0))
  play(tab, [shot(210, 100, 72)])
  wait(1s)
  expect not is_white(tab.color_at(css(".scene"), 47.0, 69.0))
  expect is_white(tab.color_at(css(".scene"), 101.0, 60.0))
}

test "a perch on wet clay is marked with a red cross" {
  tab = open_game()
  tab.click("3. Waterhole Bank")
  aim(tab, shot(90, 100, 5))
  wait(1s)

  // On 13°, the pebble balances 35.2° short of the bottom, and that's 13.75 along the ground.
  color = color_near_start(tab, 13.77, 0.17)
  expect color.r > 220 and color.g < 150
}

test "the camera keeps the rolling ball in view" {
  tab = open_game()
  kick(tab, shot(210, 100, 72))
  wait(4500ms)
  box = tab.bounding_box(css(".scene"))
  color = tab.color_at(css(".scene"), box.width * 0.42, box.height * 0.68)
  expect status(tab) == "Rolling…"
  expect color.r < 150 and color.g < color.r and color.b < 90
}
