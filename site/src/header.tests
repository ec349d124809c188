import test_tabs { css, wait }
import ./helpers { approach, route, shot }
import ./playing {
  hill_shown, kick, kicks_left, let_it_settle, open_game, open_small, play, status,
}

with test_tabs

test "any hill can be chosen, and Space then kicks on it" {
  tab = open_game()
  expect hill_shown(tab) == ["First Rise", "Par 4"]
  tab.press_in("6. Star Ridge", "space")
  expect hill_shown(tab) == ["Star Ridge", "Par 8"] and kicks_left(tab) == "10 kicks left"
  wait(1s)
  tab.press("space")
  expect kicks_left(tab) == "9 kicks left"
}

test "a climb isn't given up without asking, and a new one doesn't inherit its rolling ball" {
  tab = open_game()
  tab.click("Kick")
  tab.click("1. First Rise")
  tab.click("2. The Terraces")
  tab.click("Keep going")
  expect hill_shown(tab)[0] == "First Rise" and status(tab) == "Rolling…"
  tab.click("Start over")
  tab.click("Give up")
  wait(8s)
  expect kicks_left(tab) == "10 kicks left" and status(tab).starts_with("Get the ball up")
}

test "the question of giving up goes once the kick behind it ends the climb" {
  set_time_limit(3m)
  tab = open_small()
  (kicks, said) = each(
    (route(:first_rise), "Home in 4 kicks!"),
    (List.filled(10, shot(180, 100, 1)), "Out of kicks"),
  )
  play(tab, kicks[..kicks.size - 1])
  kick(tab, kicks[kicks.size - 1])
  tab.click("4. Red Dunes")
  expect tab.is_visible("Give up this climb?")
  let_it_settle(tab)
  expect status(tab) == said and not tab.is_visible("Give up this climb?")

  wait(2s)
  tab.click("Try again")
  tab.click("2. The Terraces")
  expect hill_shown(tab)[0] == "The Terraces"
}

test "a browser that keeps nothing asks before a reload only while a climb is under way" {
  set_time_limit(2m)
  tab = open_game()
  tab.set_storage_full(true)
  tab.click("4. Red Dunes")
  tab.reload()
  expect tab.browser_messages() == []

  tab.click("Kick")
  if each(true, false) { let_it_settle(tab) }
  tab.reload()
  expect tab.browser_messages() == ["Leave site?"]

  play(tab, route(:first_rise))
  tab.reload()
  expect tab.browser_messages() == ["Leave site?"]
}

test "a win is remembered, and the page comes back at the next hill" {
  set_time_limit(2m)
  tab = open_game()
  tab.click("3. Waterhole Bank")
  play(tab, route(:waterhole))
  expect hill_shown(tab) == ["Waterhole Bank", "Par 6 · Best 5"]
  wait(2s)
  expect tab.is_visible("That's 1 under par. The whole savanna will hear of it.")
  tab.reload()
  expect tab.texts(css("nav .within-par")) == ["3"]

  tab.store(:local, "scores", `{"fewest": {"first_rise": 7}}`)
  tab.reload()
  expect hill_shown(tab)[0] == "The Terraces"
  expect tab.texts(css("nav .won")) == ["1"] and tab.count(css("nav .within-par")) == 0
}

test "scores that can't be read don't stop the game" {
  tab = open_game()
  tab.store(:local, "scores", "dung")
  tab.reload()
  tab.click("Kick")
  expect hill_shown(tab) == ["First Rise", "Par 4"] and kicks_left(tab) == "9 kicks left"
}

test "the sound stays off once it's been turned off" {
  tab = open_game()
  expect tab.attribute("Sound", "aria-pressed") == some("true")
  tab.click("Sound")
  tab.reload()
  expect tab.attribute("Sound", "aria-pressed") == some("false")
}

test "the keys do nothing behind the help, and work again once it's closed" {
  tab = open_game()
  tab.click("Help")
  tab.press("space")
  expect tab.is_visible("How to play") and kicks_left(tab) == "10 kicks left"
  tab.click("Got it")
  wait(1s)
  tab.press("space")
  expect kicks_left(tab) == "9 kicks left"
}

test "Space kicks after a click on Keep going, and doesn't ask again" {
  tab = open_game()
  play(tab, [shot(210, 100, 72)])
  tab.click("Start over")
  tab.click("Keep going")
  wait(1s)
  tab.press("space")
  expect not tab.is_visible("Give up this climb?") and kicks_left(tab) == "8 kicks left"
}

test "whichever button in the header was clicked, Space then kicks" {
  set_time_limit(3m)
  tab = open_small()
  for button in tab.bounding_boxes(css("header button")) {
    tab.click("Start over")
    if tab.is_visible("Give up") { tab.click("Give up") }
    tab.click("Kick")
    let_it_settle(tab)
    tab.point_at(css("header"), button.x + button.width / 2.0, button.y + button.height / 2.0)
    tab.pointer_down()
    tab.pointer_up()
    for way_back in ["Keep going", "Got it"] {
      if tab.is_visible(way_back) { tab.click(way_back) }
    }

    wait(500ms)
    tab.press("space")
    expect kicks_left(tab) == "8 kicks left"
  }
}

test "a stored best that no round could give is ignored, and the other hills keep theirs" {
  set_time_limit(2m)
  tab = open_game()
  tab.store(:local, "scores", `{"fewest": {"first_rise": -3, "dunes": 6, "kopje": 11}}`)
  tab.reload()
  expect hill_shown(tab) == ["First Rise", "Par 4"]
  expect tab.texts(css("nav .won")) == ["4"]

  play(tab, route(:first_rise))
  expect hill_shown(tab) == ["First Rise", "Par 4 · Best 4"]
  expect tab.texts(css("nav .won")) == ["1", "4"]
}

test "a stored best that isn't a whole number costs no other hill its score" {
  set_time_limit(2m)
  tab = open_game()
  tab.store(:local, "scores", `{"fewest": {"first_rise": 0.5, "dunes": 6}}`)
  tab.reload()
  expect tab.texts(css("nav .won")) == ["4"]

  play(tab, route(:first_rise))
  expect tab.stored(:local, "scores") == some(`{"fewest":{"dunes":6,"first_rise":4}}`)
}

test "two tabs that see one win at once both score it, and lose no other score" {
  set_time_limit(5m)
  (one, other) = (open_small(), open_small())
  play(one, approach)
  let_it_settle(other)

  // A third tab saves these meanwhile.
  one.store(:local, "scores", `{"fewest": {"first_rise": 9, "kopje": 2}}`)
  play(other, [shot(0, 100, 52)])
  let_it_settle(one)
  expect [one, other].all(tab => hill_shown(tab) == ["First Rise", "Par 4 · Best 4"])
  expect one.stored(:local, "scores") == some(`{"fewest":{"first_rise":4,"kopje":2}}`)
}
