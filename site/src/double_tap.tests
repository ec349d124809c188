import test_tabs { BrowserTab, css, wait }
import ./helpers { route, shot }
import ./playing { aim, hill_shown, kicks_left, open_phone, play, settings }
import ./vector { Vector, xy }

with test_tabs

fn middle(tab: BrowserTab, target: Str) -> Vector {
  box = tab.bounding_box(target)
  xy(box.x + box.width / 2.0, box.y + box.height / 2.0)
}

type Tool = finger | mouse

// Presses whatever is at a place in the window, and drags that far to the right before letting go.
fn press_at(tab: BrowserTab, place: Vector, tool: Tool = :finger, drag: F64 = 0.0) {
  top = css(if tab.is_visible(css("dialog")) { "dialog" } else { "html" })
  box = tab.bounding_box(top)
  (x, y) = (place.x - box.x, place.y - box.y)
  match tool {
    :finger => {
      tab.finger_down(top, x, y)
      if drag > 0.0 { tab.finger_move(top, x + drag, y) }
      tab.finger_up()
    }
    :mouse => {
      tab.point_at(top, x, y)
      tab.pointer_down()
      if drag > 0.0 { tab.point_at(top, x + drag, y) }
      tab.pointer_up()
    }
  }
}

fn tap_twice(tab: BrowserTab, target: Str, gap: Duration) {
  place = middle(tab, target)
  press_at(tab, place)
  wait(gap)
  press_at(tab, place)
}

test "a double tap on Keep going neither aims nor kicks, and Kick works a second later" {
  set_time_limit(2m)
  (width, height, gap) = each((390, 800, 200ms), (844, 390, 500ms))
  tab = open_phone(width, height)
  play(tab, [shot(210, 100, 72)])
  aim(tab, shot(200, 80, 45))
  tab.tap("Tracing so far")
  wait(1s)
  tap_twice(tab, "Keep going", gap)
  expect settings(tab) == "200, 80, 45" and kicks_left(tab) == "9 kicks left"
  wait(1s - gap)
  press_at(tab, middle(tab, "Kick"))
  expect kicks_left(tab) == "8 kicks left"
}

test "a double tap on the way to the next climb leaves it all ten kicks" {
  set_time_limit(2m)
  (kicks, button, title) = each(
    (route(:first_rise), "On to The Terraces", "The Terraces"),
    (List.filled(10, shot(0, 60, 71)), "Try again", "First Rise"),
  )

  tab = open_phone(844, 390)
  play(tab, kicks)
  wait(2s)
  tap_twice(tab, button, 500ms)
  expect hill_shown(tab)[0] == title and kicks_left(tab) == "10 kicks left"
  expect settings(tab) == "300, 100, 55"
}

// Closes something with a press, and expects that more of them there change nothing for 0.6
// seconds.
fn expect_one_press(tab: BrowserTab, place: Vector, tool: Tool) {
  before = tab.screen()
  press_at(tab, place, tool: tool)
  after = tab.screen()
  expect after != before
  for drag in [0.0, 40.0, 0.0] {
    wait(200ms)

    // No finger comes down on just the same pixel twice.
    press_at(tab, place + xy(4.0, -4.0), tool: tool, drag: drag)
    expect tab.screen() == after
  }

  wait(400ms)
}

test "whichever button closes something, a double tap or click does just what one does" {
  set_time_limit(3m)
  tool = each(Tool.all)
  tab = open_phone(844, 390)
  play(tab, [shot(210, 100, 72)])
  for (openers, closer) in [
    (["Help"].list(), "Got it"),
    (["Start over"].list(), "Keep going"),
    (["Tracing so far", "Copy a link"].list(), "Dismiss"),
    (["Copy a link", "Keep going"].list(), "Dismiss"),
    (["Tracing so far"].list(), "Watch again"),
    (["Skip to the end"].list(), "Stop watching"),
    (["Start over"].list(), "Give up"),
  ] {
    for opener in openers {
      tab.click(opener)
      wait(1s)
    }

    // This scrolls to it.
    tab.hover(closer)
    expect_one_press(tab, middle(tab, closer), tool)
  }
}

// In a window this tall, all of these are outside the tracing.
test "whatever is under a press that closes something, it waits, and works a second later" {
  set_time_limit(3m)
  tool = each(Tool.all)
  tab = open_phone(390, 1200)
  play(tab, [shot(210, 100, 72)])
  for control in ["Off center", "Strength", css(".packer"), "Sound", "Kick"] {
    place = middle(tab, control) + xy(-8.0, 0.0)
    tab.click("Tracing so far")
    wait(1s)
    expect_one_press(tab, place, tool)
    before = tab.screen()
    press_at(tab, place, tool: tool)
    expect tab.screen() != before
  }
}

test "after a closing, keys and presses elsewhere work at once, and don't wake that place" {
  set_time_limit(2m)
  tool = each(Tool.all)
  tab = open_phone(844, 390)
  kick = middle(tab, "Kick")
  tab.click("Help")
  wait(1s)
  press_at(tab, kick, tool: tool)
  tab.press("up")
  press_at(tab, middle(tab, css(".packer")), tool: tool)
  expect tab.value("Strength") == "57" and tab.value("Off center") != "100"
  press_at(tab, kick, tool: tool)
  expect kicks_left(tab) == "10 kicks left"
  tab.press_in("Kick", "enter")
  expect kicks_left(tab) == "9 kicks left"
}

test "a press that closes nothing can be repeated at once" {
  set_time_limit(2m)
  tab = open_phone(1280, 800)
  play(tab, [shot(210, 100, 72)])
  tab.click("Tracing so far")
  wait(1s)
  tap_twice(tab, "Copy a link", 200ms)
  wait(1s)
  expect tab.count(css(".toast")) == 2
}
