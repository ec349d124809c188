import test_tabs { BrowserTab, css, wait }
import ./playing { approach, kicks_left, open_small, play, settings, status }

with test_tabs

fn tab_to(tab: BrowserTab, target: Str) {
  for _ in 0..30 {
    if not tab.is_focused(target) { tab.press("tab") }
  }

  expect tab.is_focused(target)
}

test "Space on a notice's × dismisses it and does nothing else, and on the hill it still kicks" {
  set_time_limit(2m)
  notice = each("That link isn't a climb.", "Link copied")
  tab = open_small()
  play(tab, approach)
  if notice == "Link copied" {
    for button in ["Tracing so far", "Copy a link", "Keep going"] { tab.click(button) }
  } else {
    tab.visit("/#climb=first-rise/210.100")
  }

  expect tab.is_visible(notice)
  tab_to(tab, "Dismiss")
  tab.press("space")
  expect kicks_left(tab) == "7 kicks left" and settings(tab) == "142, 100, 52"
  expect not tab.is_visible(notice)
  tab.click(css(".scene"))
  tab.press("space")
  expect status(tab) == "Rolling…" and kicks_left(tab) == "6 kicks left"
}
