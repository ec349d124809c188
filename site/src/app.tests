import test_tabs { BrowserTab, becomes_true, css, open_tab, role, wait }

with test_tabs

fn open_game() -> BrowserTab {
  tab = open_tab("/")
  tab.set_frame_rate(4)
  tab
}

fn status(tab: BrowserTab) -> Text { tab.texts(css(".commentary")).join("") }

fn kicks_left(tab: BrowserTab) -> Text { tab.texts(css(".kicks-left")).join("") }

fn aim(tab: BrowserTab, bearing: Int, strength: Int) {
  tab.type("Direction", "{bearing}")
  tab.type("Strength", "{strength}")
}

fn let_it_settle(tab: BrowserTab) { expect becomes_true(21s, () => status(tab) != "Rolling…") }

fn play(tab: BrowserTab, kicks: [(Int, Int)]) {
  for (bearing, strength) in kicks {
    aim(tab, bearing, strength)
    tab.click("Kick")
    let_it_settle(tab)
  }
}

test "a kick uses one attempt, and locks the controls until the ball parks" {
  tab = open_game()
  expect kicks_left(tab) == "10 kicks left"
  aim(tab, 210, 72)
  tab.double_click("Kick")
  expect status(tab) == "Rolling…" and kicks_left(tab) == "9 kicks left"
  expect ["Direction", "Off center", "Strength", "Kick"].all(name => tab.is_disabled(name))
  let_it_settle(tab)

  // It has gone 17.78 of the 53.91 from the foot to the hollow, which is rounded down.
  expect status(tab) == "Parked on 13° grass, 32% of the way up."
  expect kicks_left(tab) == "9 kicks left" and tab.count(css(".pips .spent")) == 1
  expect tab.is_enabled("Direction") and tab.is_enabled("Kick")
}

test "a plain ball rolls back" {
  tab = open_game()
  tab.type("Off center", "0")
  play(tab, [(0, 100)])
  expect status(tab) == "It rolled off the bottom. She has carried it back to the foot."
}
