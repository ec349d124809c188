// Steps that the page tests share.
import test_tabs { BrowserTab, becomes_true, css, open_blank_tab, open_tab }
import ./address { Copier }
import ./climb { Shot }

pub fn open_game() -> BrowserTab {
  tab = open_tab("/")
  tab.set_frame_rate(4)
  tab
}

// A small window keeps the frames cheap.
pub fn open_small(address: Str = "/", browser: Str = "tab", frame_rate: Int = 4) -> BrowserTab {
  tab = open_tab(address, browser: browser)
  tab.resize(360, 680)
  tab.set_frame_rate(frame_rate)
  tab
}

pub fn open_phone(width: Int, height: Int) -> BrowserTab {
  tab = open_blank_tab()
  tab.add_touch_screen()
  tab.resize(width, height)
  tab.visit("/")
  tab.set_frame_rate(4)
  tab
}

pub fn is_tracing_open(tab: BrowserTab) -> Bool { tab.is_visible(css(".tracing")) }

pub fn heading(tab: BrowserTab) -> List<Text> { tab.texts(css(".tracing-dialog hgroup > *")) }

pub fn tracing_buttons(tab: BrowserTab) -> List<Text> {
  tab.texts(css(".tracing-dialog > footer button"))
}

pub fn legend(tab: BrowserTab) -> List<Text> { tab.texts(css(".legend li")) }

pub fn hill_shown(tab: BrowserTab) -> List<Text> { tab.texts(css(".hill > *")) }

pub fn status(tab: BrowserTab) -> Text { tab.texts(css(".commentary p")).join("") }

pub fn comes_to_say(tab: BrowserTab, said: Str) -> Bool {
  becomes_true(21s, () => status(tab) == said)
}

// Direction, Off center and Strength.
pub fn settings(tab: BrowserTab) -> Text {
  ["Direction", "Off center", "Strength"].map(name => tab.value(name)).join(", ")
}

pub fn kicks_left(tab: BrowserTab) -> Text { tab.texts(css(".kicks-left")).join("") }

pub fn aim(tab: BrowserTab, shot: Shot) {
  tab.type("Off center", "{shot.offset}")
  tab.type("Direction", "{shot.bearing}")
  tab.type("Strength", "{shot.strength}")
}

// This leaves the ball rolling.
pub fn kick(tab: BrowserTab, shot: Shot) {
  aim(tab, shot)
  tab.click("Kick")
}

pub fn let_it_settle(tab: BrowserTab) { expect becomes_true(21s, () => status(tab) != "Rolling…") }

pub fn play(tab: BrowserTab, shots: [Shot]) {
  for shot in shots {
    kick(tab, shot)
    let_it_settle(tab)
  }
}

// A browser that won't copy a link.
pub data Refusing {}

pub Refusing is Copier {
  fn copy_text(self, _text: Str) -> Copier.copy_text { :refused }
}
