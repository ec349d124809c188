import test_tabs { BrowserTab, becomes_true, css, wait }
import ./helpers { at_15, at_32, route, shot }
import ./playing {
  aim, comes_to_say, heading, hill_shown, is_tracing_open, kicks_left, legend, open_game,
  open_small, play, settings, status, tracing_buttons,
}

with test_tabs

test "a tracing that hadn't come out waits for a link to be watched, and then for its own pause" {
  set_time_limit(2m)
  tab = open_small()
  play(tab, route(:first_rise))
  tab.visit("/#climb=dunes/10.100.32/so-far")
  wait(3s)
  expect status(tab) == "Watching: kick 1 of 1" and not is_tracing_open(tab)
  tab.click("Stop watching")
  wait(500ms)
  expect status(tab) == "Home in 4 kicks!" and not is_tracing_open(tab)
  wait(1500ms)
  expect tracing_buttons(tab)[3..] == ["Try again", "On to The Terraces"]
}

test "a watched tracing stays open through another tab's kick, which rolls once it's closed" {
  set_time_limit(2m)
  (tab, other) = (open_small("/#climb=dunes/10.100.32/so-far"), open_small())
  tab.click("Skip to the end")
  play(other, [shot(210, 100, 72)])
  expect heading(tab)[0] == "1 kick so far" and tracing_buttons(tab)[3..] == ["Stop watching"]
  expect legend(tab) == ["10°, 100%, strength 32: parked at 15%"]
  tab.press("escape")
  expect hill_shown(tab)[0] == "First Rise" and kicks_left(tab) == "9 kicks left"
  expect not is_tracing_open(tab) and tab.address() == "/"
  expect status(tab) == "Rolling…" and comes_to_say(tab, at_32)
}

test "saving the tracing so far leaves it open, and a click outside goes back to the hill" {
  set_time_limit(2m)
  tab = open_game()
  tab.click("4. Red Dunes")
  play(tab, [shot(10, 100, 32)])
  tab.click("Tracing so far")
  tab.click("Save the tracing")
  expect becomes_true(2s, () => tab.downloads().map(file => file.name) == ["dung-ball-dunes.png"])
  expect is_tracing_open(tab)
  tab.point_at(css(".tracing-dialog"), -20.0, 20.0)
  tab.pointer_down()
  tab.pointer_up()
  expect not is_tracing_open(tab)
  expect kicks_left(tab) == "9 kicks left" and settings(tab) == "147, 100, 32"
  tab.press("space")
  expect kicks_left(tab) == "8 kicks left"
}

// A page that has made one kick on Red Dunes, and aimed the next.
fn aiming_on_dunes() -> BrowserTab {
  tab = open_small()
  tab.click("4. Red Dunes")
  play(tab, [shot(10, 100, 32)])
  aim(tab, shot(200, 80, 45))
  tab
}

fn expect_still_aiming_on_dunes(tab: BrowserTab) {
  expect not is_tracing_open(tab) and status(tab) == at_15
  expect kicks_left(tab) == "9 kicks left" and settings(tab) == "200, 80, 45"
}

test "no key aims or kicks behind the tracing so far, and Space kicks once it's closed" {
  set_time_limit(2m)
  tab = aiming_on_dunes()
  if each(true, false) {
    tab.click("Tracing so far")
  } else {
    tab.press_in("Tracing so far", "space")
  }

  for key in ["space", "left", "up", "right", "down", "i", "o"] {
    tab.press(key)
    expect is_tracing_open(tab) and settings(tab) == "200, 80, 45"
  }

  if each(true, false) { tab.press("escape") } else { tab.click("Keep going") }
  expect_still_aiming_on_dunes(tab)
  tab.press("space")
  expect status(tab) == "Rolling…" and kicks_left(tab) == "8 kicks left"
}

test "a drag that's under way as the tracing so far opens neither aims nor kicks" {
  set_time_limit(2m)
  tab = aiming_on_dunes()
  canvas = css(each(".scene", ".packer"))
  side = tab.bounding_box(css(".packer")).width

  // In the close-up, this is where the pebble already is.
  tab.point_at(canvas, side * 0.4146, side * 0.6845)
  tab.pointer_down()
  if canvas == css(".scene") { tab.point_at(canvas, 10.0, 10.0) }
  tab.press_in("Tracing so far", "enter")
  tab.point_at(css(".tracing-dialog"), 20.0, 20.0)
  tab.pointer_up()
  expect is_tracing_open(tab)
  tab.press("escape")
  tab.point_at(canvas, 30.0, 30.0)
  expect_still_aiming_on_dunes(tab)
}

test "the tracing so far is closed by a reload, and goes with a climb that's given up" {
  set_time_limit(2m)
  tab = open_small()
  tab.click("3. Waterhole Bank")
  play(tab, [shot(0, 30, 87), shot(315, 100, 34)])
  tab.click("Tracing so far")
  tab.reload()
  wait(2s)
  expect not is_tracing_open(tab) and kicks_left(tab) == "8 kicks left"
  tab.click("Tracing so far")
  expect heading(tab)[0] == "2 kicks so far"
  expect legend(tab)
    == ["0°, 30%, strength 87: never settled", "315°, 100%, strength 34: parked at 13%"]

  tab.press("escape")
  tab.click("Start over")
  tab.click("Give up")
  expect not tab.is_visible("Tracing so far")
}
