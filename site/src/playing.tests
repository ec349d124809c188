// Steps that the page tests share.
import test_tabs { BrowserTab, becomes_true, css, open_tab }

pub fn open_game() -> BrowserTab {
  tab = open_tab("/")
  tab.set_frame_rate(4)
  tab
}

pub fn status(tab: BrowserTab) -> Text { tab.texts(css(".commentary p")).join("") }

pub fn kicks_left(tab: BrowserTab) -> Text { tab.texts(css(".kicks-left")).join("") }

pub fn aim(tab: BrowserTab, bearing: Int, strength: Int) {
  tab.type("Direction", "{bearing}")
  tab.type("Strength", "{strength}")
}

pub fn let_it_settle(tab: BrowserTab) { expect becomes_true(21s, () => status(tab) != "Rolling…") }

pub fn play(tab: BrowserTab, kicks: [(Int, Int)]) {
  for (bearing, strength) in kicks {
    aim(tab, bearing, strength)
    tab.click("Kick")
    let_it_settle(tab)
  }
}
