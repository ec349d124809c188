import test_tabs { BrowserTab, css, wait }
import ./helpers { route }
import ./playing { aim, hill_shown, kicks_left, open_phone, play, settings }
import ./vector { Vector, xy }

with test_tabs

fn middle(tab: BrowserTab, target: Str) -> Vector {
  box = tab.bounding_box(target)
  xy(box.x + box.width / 2.0, box.y + box.height / 2.0)
}

// Taps whatever is at a place in the window.
fn tap_at(tab: BrowserTab, place: Vector) {
  top = css(if tab.is_visible(css("dialog")) { "dialog" } else { "html" })
  box = tab.bounding_box(top)
  tab.finger_down(top, place.x - box.x, place.y - box.y)
  tab.finger_up()
}

fn tap_twice(tab: BrowserTab, target: Str, gap: Duration) {
  place = middle(tab, target)
  tap_at(tab, place)
  wait(gap)
  tap_at(tab, place)
}

test "a double tap on Keep going neither aims nor kicks, and Kick works a second later" {
  set_time_limit(2m)
  (width, height, gap) = each((390, 800, 200ms), (844, 390, 500ms))
  tab = open_phone(width, height)
  play(tab, [(210, 72)])
  tab.type("Off center", "80")
  aim(tab, 200, 45)
  tab.tap("Tracing so far")
  wait(1s)
  tap_twice(tab, "Keep going", gap)
  expect settings(tab) == "200, 80, 45" and kicks_left(tab) == "9 kicks left"
  wait(1s - gap)
  tap_at(tab, middle(tab, "Kick"))
  expect kicks_left(tab) == "8 kicks left"
}

test "a double tap on the way to the next climb leaves it all ten kicks" {
  set_time_limit(2m)
  (kicks, offset, button, title) = each(
    (route(:first_rise), 100, "On to The Terraces", "The Terraces"),
    (List.filled(10, (0, 71)), 60, "Try again", "First Rise"),
  )

  tab = open_phone(844, 390)
  tab.type("Off center", "{offset}")
  play(tab, kicks)
  wait(2s)
  tap_twice(tab, button, 500ms)
  expect hill_shown(tab)[0] == title and kicks_left(tab) == "10 kicks left"
  expect settings(tab) == "300, 100, 55"
}
