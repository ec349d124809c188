import test_tabs { BrowserTab, css }
import ./helpers { approach, kept_on_dunes, shot }
import ./playing { aim, kicks_left, let_it_settle, open_game, open_small, play, settings, status }

with test_tabs

test "the keys aim and kick, but not while the ball rolls or by being held down" {
  tab = open_game()
  for key in ["left", "left", "right", "i", "i", "o", "up", "up", "down"] { tab.press(key) }
  expect settings(tab) == "295, 90, 57"
  tab.key_down("space")
  for key in ["i", "up"] { tab.press(key) }
  let_it_settle(tab)
  tab.key_repeat("space")
  tab.key_up("space")
  expect tab.value("Off center") == "90" and tab.value("Strength") == "57"
  expect kicks_left(tab) == "9 kicks left"
}

test "the keys take Direction round past 0, and stop Off center and Strength at their ends" {
  tab = open_small()
  aim(tab, shot(2, 95, 99))
  tab.click(css(".scene"))
  for key in ["left", "up", "o"] { tab.press(key) }
  expect settings(tab) == "357, 100, 100"
  aim(tab, shot(358, 5, 2))
  tab.click(css(".scene"))
  for key in ["right", "down", "i"] { tab.press(key) }
  expect settings(tab) == "3, 0, 1" and kicks_left(tab) == "10 kicks left"
}

test "an arrow key moves only the slider that has the focus, and keys work after a click on Kick" {
  tab = open_game()
  tab.press_in("Strength", "right")
  expect tab.value("Strength") == "56" and tab.value("Direction") == "300"
  tab.click("Kick")
  let_it_settle(tab)
  expect status(tab).starts_with("Parked on 13° grass")
  tab.press("space")
  expect kicks_left(tab) == "8 kicks left"
}

fn tab_to(tab: BrowserTab, target: Str) {
  for _ in 0..30 {
    if not tab.is_focused(target) { tab.press("tab") }
  }

  expect tab.is_focused(target)
}

test "Space on a notice's × dismisses it and does nothing else, and on the hill it still kicks" {
  set_time_limit(2m)
  notice = each("That link isn't a climb.", "Link copied")
  tab = open_small()
  play(tab, approach)
  if notice == "Link copied" {
    for button in ["Tracing so far", "Copy a link", "Keep going"] { tab.click(button) }
  } else {
    tab.visit("/#climb=first-rise/210.100")
  }

  expect tab.is_visible(notice)
  tab_to(tab, "Dismiss")
  tab.press("space")
  expect kicks_left(tab) == "7 kicks left" and settings(tab) == "142, 100, 52"
  expect not tab.is_visible(notice)
  tab.click(css(".scene"))
  tab.press("space")
  expect status(tab) == "Rolling…" and kicks_left(tab) == "6 kicks left"
}

// A page that has made one kick, shows a notice, and has had these buttons pressed.
fn set_up(tab: BrowserTab, buttons: [Text]) {
  tab.store(:local, "climb", kept_on_dunes, is_heard: false)
  for key in tab.stored_keys(:local) {
    if key != "climb" { tab.store(:local, key, none, is_heard: false) }
  }

  tab.reload()
  tab.visit("/#climb=")
  for button in buttons { tab.press_in(button, "enter") }
}

test "on every button that Tab can reach, Space does just what Enter does" {
  set_time_limit(4m)
  buttons: List<Text> =
    each([], ["Help"], ["Start over"], ["Tracing so far"], ["Tracing so far", "Watch again"])

  tab = open_small()
  set_up(tab, buttons)
  var reached = Set<Text>()
  for _ in 0..20 {
    tab.press("tab")
    if tab.count(css("button:focus")) == 1 { _ = reached.add(tab.name_of(css("button:focus"))) }
  }

  expect reached.has("Dismiss") and reached.size > 1
  for button in reached {
    var screens = List<Text>()
    for key in ["enter", "space"] {
      set_up(tab, buttons)
      tab.press_in(button, key)
      screens.push(tab.screen())
    }

    expect screens[0] == screens[1]
  }
}

test "Space kicks from the hill or any slider" {
  tab = open_small()
  tab.press_in(each(css(".scene"), "Direction", "Off center", "Strength"), "space")
  expect kicks_left(tab) == "9 kicks left"
}
