// How the page fits each size of window.
import test_tabs { BrowserTab, css, wait }
import ./helpers { in_four, route, shot }
import ./hills { Hill }
import ./measuring { ball_box, expect_apart_inside, map_box, window_box }
import ./playing { open_game, open_phone, open_small, play }

with test_tabs

test "the hill and all the controls fit on a phone, either way up, and on a tablet" {
  tab = open_game()
  for (width, height) in [(360, 680), (844, 390), (820, 1100)] {
    tab.resize(width, height)
    expect not tab.overflows_horizontally(css("html"))
    expect tab.bounding_box(css(".scene")).height >= 240.0
    for control in [css(".packer"), "Direction", "Strength", "Kick", "Help"] {
      box = tab.bounding_box(control)
      expect box.x + box.width <= F64(width) and box.y + box.height <= F64(height)
    }
  }
}

// Whether any words are laid over the ball.
fn is_ball_covered(tab: BrowserTab) -> Bool {
  ball = ball_box(tab)
  tab.bounding_boxes(css(".stage > :not(canvas)")).any(words => words.overlaps(ball))
}

test "the first hint doesn't hide the ball on a phone" {
  tab = open_game()
  tab.resize(360, 640)
  expect not is_ball_covered(tab)
}

test "on any hill and any size of screen, the ball and the header can be seen" {
  set_time_limit(2m)
  tab = open_game()
  for hill in 1..=6 {
    tab.click(css("nav > :nth-child({hill})"))
    for (width, height) in [
      (320, 568), (375, 553), (412, 780), (667, 331), (844, 340), (1280, 600),
    ] {
      tab.resize(width, height)
      expect not is_ball_covered(tab)
      expect_apart_inside(window_box(width, height), tab.bounding_boxes(css("h1, header button")))
    }
  }
}

// Every part of the game is inside the window, none is over another, and nothing scrolls.
fn expect_all_in_view(tab: BrowserTab, hill: Hill, width: Int, height: Int) {
  expect tab.bounding_boxes(css("input, .packer, .checks dd, .kicks-left, .kick")).size == 8
  parts = [map_box(tab, hill), ball_box(tab)] + tab.bounding_boxes(
    css(
      "h1, .hill, button, .sky p, .commentary, .packer, .checks :is(dt, dd), .slider, .kicks-left"
    )
  )

  expect_apart_inside(window_box(width, height), parts)
  controls = tab.bounding_box(css(".controls"))
  expect controls.y + controls.height <= F64(height) and not tab.overflows_horizontally(css("html"))
}

test "on a short phone, the whole game is in view, with nothing over the map or the ball" {
  set_time_limit(2m)
  (width, height) = each((375, 553), (360, 560))
  tab = open_phone(width, height)
  expect_all_in_view(tab, :first_rise, width, height)
  play(tab, route(:first_rise))
  expect_all_in_view(tab, :first_rise, width, height)
  wait(2s)
  tab.tap("Try again")
  wait(1s)
  expect_all_in_view(tab, :first_rise, width, height)
  play(tab, [shot(210, 100, 72)])
  expect tab.texts(css(".sky button")) == ["Watch your best", "Tracing so far"]
  expect_all_in_view(tab, :first_rise, width, height)

  for _ in 0..3 { tab.visit("/#climb=") }
  parts = [map_box(tab, :first_rise), ball_box(tab)]
    + tab.bounding_boxes(css("header button, .sky button, .controls"))
  for notice in tab.bounding_boxes(css(".toast")) {
    expect not parts.any(part => part.overlaps(notice))
  }
}

// The heights go by eights, so they include each one at which the layout changes.
test "on any hill, the whole game is in view on every upright phone from the shortest up" {
  set_time_limit(3m)
  width = each(360, 375, 430)
  tab = open_phone(width, 553)
  for hill in Hill.all {
    tab.resize(width, 553)
    tab.click("{Int(hill) + 1}. {hill.title}")
    expect_all_in_view(tab, hill, width, 553)
  }

  for height in 560..=800 by 8 {
    tab.resize(width, height)
    expect_all_in_view(tab, :star_ridge, width, height)
  }
}

test "on a phone, a notice hides none of the buttons or sliders" {
  set_time_limit(2m)
  tab = open_small()
  (width, height) = each((390, 800), (844, 390))
  tab.resize(width, height)
  tab.visit("/#climb=")
  tab.visit("/#{in_four}")
  notice = tab.bounding_box(css(".toast"))
  expect not tab.bounding_boxes(css("header button, .sky button, input"))
    .any(part => part.overlaps(notice))
}
