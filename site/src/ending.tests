import test_tabs { css, wait }
import ./helpers { played, route }
import ./playing { kicks_left, open_game, play, status }

with test_tabs

test "a hill that's won ends with its tracing, and leads on to the next" {
  set_time_limit(2m)
  tab = open_game()
  play(tab, route(:first_rise))
  expect status(tab) == "Home in 4 kicks!" and not tab.is_visible(css(".tracing"))
  wait(2s)
  tab.press("space")
  expect tab.is_visible("That's par. Her prize is safe in the hollow.")
  expect tab.texts(css(".legend li")) == [
    "Strength 72: parked at 32%",
    "Strength 72: parked at 61%",
    "Strength 52: parked at 80%",
    "Strength 52: home",
  ]

  tab.click("On to The Terraces")
  expect not tab.is_visible(css(".tracing")) and kicks_left(tab) == "10 kicks left"
  expect status(tab).starts_with("No pebble can hold the ball on the steep steps.")
}

test "the tracing shows where the pebble went, with each kick in its own ink, and can be saved" {
  set_time_limit(2m)
  tab = open_game()
  play(tab, route(:first_rise))
  wait(7s)
  round = played(:first_rise, route(:first_rise))
  shrink = tab.bounding_box(css(".tracing")).width / 1800.0
  for (kick, mark, red, blue) in [(0, 40, 0xc2, 0x2b), (1, 30, 0x1f, 0xb2), (3, 50, 0x8e, 0xa8)] {
    at = Sheet(round).place(round.kicks[kick].roll.path[mark]) * shrink
    color = tab.color_at(css(".tracing"), at.x, at.y)
    expect (color.r - red).abs() < 40 and (color.b - blue).abs() < 40
  }

  tab.click("Save the tracing")
  wait(1s)
  [picture] = tab.downloads() else panic("there should be one download")
  expect picture.name == "dung-ball-first-rise.png" and picture.body[1..4] == "PNG".bytes
}

test "ten kicks that fall short end with a tracing too, and there's no eleventh" {
  set_time_limit(2m)
  tab = open_game()
  tab.type("Off center", "0")
  play(tab, List.filled(10, (0, 1)))
  tab.press("space")
  expect status(tab) == "Out of kicks" and kicks_left(tab) == "0 kicks left"
  wait(2s)
  expect tab.stored(:local, "scores") is none
  expect tab.count(css(".legend li")) == 10 and not tab.is_visible("On to The Terraces")

  tab.press("escape")
  wait(3s)
  expect not tab.is_visible(css(".tracing")) and tab.is_disabled("Direction")
  tab.press_in("See the tracing", "space")
  tab.click("Try again")
  expect kicks_left(tab) == "10 kicks left" and tab.value("Off center") == "100"
}
