import test_tabs { BrowserTab, TestColor, css, wait }
import ./helpers { shot }
import ./playing { aim, kick, open_game, play, status }

with test_tabs

// The color in the scene at a place that's given in radii from where the ball starts.
fn color_near_start(tab: BrowserTab, x: F64, y: F64) -> TestColor {
  box = tab.bounding_box(css(".scene"))
  scale = min(box.width / 25.0, box.height / 15.5)
  tab.color_at(css(".scene"), box.width * 0.2 + x * scale, box.height * 0.7 - y * scale)
}

fn is_white(color: TestColor) -> Bool { min(color.r, min(color.g, color.b)) > 225 }

test "the perches are marked on the hill, and move with the pebble" {
  tab = open_game()
  aim(tab, shot(90, 100, 5))
  wait(1s)

  // On the 10° slope, the pebble balances 26.4° short of the bottom. From 90°, that's a turn of
  // 7.39 radians, which with the bend is 7.57 along the ground. The mark is 0.95 under that.
  expect color_near_start(tab, 7.66, -1.01).g > 220
  tab.type("Direction", "270")
  wait(1s)
  expect color_near_start(tab, 7.66, -1.01).g < 120
  expect color_near_start(tab, 4.57, -1.56).g > 220
}

test "a perch on wet clay is marked with a red cross" {
  tab = open_game()
  tab.click("3. Waterhole Bank")
  aim(tab, shot(90, 100, 5))
  wait(1s)

  // On 13°, the pebble balances 35.2° short of the bottom, and that's 13.75 along the ground.
  color = color_near_start(tab, 13.77, 0.17)
  expect color.r > 220 and color.g < 150
}

test "the dots follow the pebble's path, as far as the chosen strength takes it" {
  tab = open_game()
  tab.resize(1400, 1000)
  tab.type("Off center", "0")
  tab.type("Strength", "40")
  wait(1s)

  // A plain ball of inertia 0.207 sets off at 10.46 radii a second, and grass slows it by 2.55 each
  // second. There's a dot every thirtieth of a second, so the fifth is 1.707 along.
  expect is_white(color_near_start(tab, 1.707, 0.0))
  tab.type("Strength", "50")
  wait(1s)
  expect not is_white(color_near_start(tab, 1.707, 0.0))
}

test "the map shows where the ball is" {
  tab = open_game()
  wait(1s)

  // The map has 3.11 pixels to a radius. The foot is 8 along and 0.5 up, and the kick ends 25.5
  // along and 3.4 up.
  expect is_white(tab.color_at(css(".scene"), 47.0, 69.0))
  play(tab, [shot(210, 100, 72)])
  wait(1s)
  expect not is_white(tab.color_at(css(".scene"), 47.0, 69.0))
  expect is_white(tab.color_at(css(".scene"), 101.0, 60.0))
}

test "the camera keeps the rolling ball in view" {
  tab = open_game()
  kick(tab, shot(210, 100, 72))
  wait(4500ms)
  box = tab.bounding_box(css(".scene"))
  color = tab.color_at(css(".scene"), box.width * 0.42, box.height * 0.68)
  expect status(tab) == "Rolling…"
  expect color.r < 150 and color.g < color.r and color.b < 90
}
