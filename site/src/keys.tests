import test_tabs { BrowserTab, css }
import ./helpers { approach, kept_on_dunes }
import ./playing { kicks_left, open_small, play, settings, status }

with test_tabs

fn tab_to(tab: BrowserTab, target: Str) {
  for _ in 0..30 {
    if not tab.is_focused(target) { tab.press("tab") }
  }

  expect tab.is_focused(target)
}

test "Space on a notice's × dismisses it and does nothing else, and on the hill it still kicks" {
  set_time_limit(2m)
  notice = each("That link isn't a climb.", "Link copied")
  tab = open_small()
  play(tab, approach)
  if notice == "Link copied" {
    for button in ["Tracing so far", "Copy a link", "Keep going"] { tab.click(button) }
  } else {
    tab.visit("/#climb=first-rise/210.100")
  }

  expect tab.is_visible(notice)
  tab_to(tab, "Dismiss")
  tab.press("space")
  expect kicks_left(tab) == "7 kicks left" and settings(tab) == "142, 100, 52"
  expect not tab.is_visible(notice)
  tab.click(css(".scene"))
  tab.press("space")
  expect status(tab) == "Rolling…" and kicks_left(tab) == "6 kicks left"
}

// A page that has made one kick, shows a notice, and has had these buttons pressed.
fn set_up(tab: BrowserTab, buttons: [Text]) {
  tab.store(:local, "climb", kept_on_dunes, is_heard: false)
  for key in tab.stored_keys(:local) {
    if key != "climb" { tab.store(:local, key, none, is_heard: false) }
  }

  tab.reload()
  tab.visit("/#climb=")
  for button in buttons { tab.press_in(button, "enter") }
}

test "on every button that Tab can reach, Space does just what Enter does" {
  set_time_limit(4m)
  buttons: List<Text> =
    each([], ["Help"], ["Start over"], ["Tracing so far"], ["Tracing so far", "Watch again"])

  tab = open_small()
  set_up(tab, buttons)
  var reached = Set<Text>()
  for _ in 0..20 {
    tab.press("tab")
    if tab.count(css("button:focus")) == 1 { _ = reached.add(tab.name_of(css("button:focus"))) }
  }

  expect reached.has("Dismiss") and reached.size > 1
  for button in reached {
    var screens = List<Text>()
    for key in ["enter", "space"] {
      set_up(tab, buttons)
      tab.press_in(button, key)
      screens.push(tab.screen())
    }

    expect screens[0] == screens[1]
  }
}

test "Space kicks from the hill or any slider" {
  tab = open_small()
  tab.press_in(each(css(".scene"), "Direction", "Off center", "Strength"), "space")
  expect kicks_left(tab) == "9 kicks left"
}
