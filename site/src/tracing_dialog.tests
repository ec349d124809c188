import codec
import json
import random
import test_tabs { BoundingBox, BrowserTab, TestColor, becomes_true, css, wait }
import ./address { Copier }
import ./climb { Shot, climb_of }
import ./helpers { Plan, approach, legend_of_four, played, route, shot, stopped_past }
import ./hills { Hill }
import ./measuring { expect_apart_inside, map_box, window_box }
import ./playing {
  Refusing, heading, hill_shown, is_tracing_open, kick, kicks_left, legend, let_it_settle,
  open_game, open_phone, open_small, play, settings, status, tracing_buttons,
}
import ./resuming { Kept }
import ./round { Kick, Round }
import ./vector { Vector }

with test_tabs

test "a hill that's won ends with its tracing, and leads on to the next" {
  set_time_limit(2m)
  tab = open_game()
  play(tab, route(:first_rise))
  expect status(tab) == "Home in 4 kicks!" and not is_tracing_open(tab)
  wait(2s)
  tab.press("space")
  expect tab.is_visible("That's par. Her prize is safe in the hollow.")
  expect legend(tab) == legend_of_four

  tab.click("On to The Terraces")
  expect not is_tracing_open(tab) and kicks_left(tab) == "10 kicks left"
  expect status(tab).starts_with("No pebble can hold the ball on the steep steps.")
}

test "the last hill's tracing has no next hill, and Try again starts it afresh" {
  set_time_limit(2m)
  tab = open_small()
  tab.click("6. Star Ridge")
  play(tab, route(:star_ridge))
  wait(2s)
  expect heading(tab)
    == ["Home in 7 kicks!", "That's 1 under par. The whole savanna will hear of it."]
  expect tracing_buttons(tab) == ["Save the tracing", "Watch again", "Copy a link", "Try again"]
  tab.click("Try again")
  expect hill_shown(tab) == ["Star Ridge", "Par 8 · Best 7"]
  expect kicks_left(tab) == "10 kicks left" and settings(tab) == "300, 100, 55"
}

test "a tracing says when a climb was over par, or was lost" {
  (kicks, said, verdict) = each(
    (
      "/210.100.72/0.100.72/300.100.52/315.100.100/0.100.52",
      "Home in 5 kicks!",
      "Her prize is safe in the hollow. Par is 4.",
    ),
    ("/0.60.71".repeat(10), "Out of kicks", "The hollow will have to wait for another try."),
  )

  tab = open_small("/#climb=first-rise{kicks}")
  tab.click("Skip to the end")
  expect heading(tab) == [said, verdict]
}

test "the tracing shows where the pebble went, with each kick in its own ink, and can be saved" {
  set_time_limit(2m)
  tab = open_game()
  play(tab, route(:first_rise))
  wait(7s)
  round = played(:first_rise, route(:first_rise))
  shrink = tab.bounding_box(css(".tracing")).width / 1800.0
  for (kick, mark, red, blue) in [(0, 40, 0xc2, 0x2b), (1, 30, 0x1f, 0xb2), (3, 50, 0x8e, 0xa8)] {
    at = Sheet(round).place(round.kicks[kick].roll.path[mark]) * shrink
    color = tab.color_at(css(".tracing"), at.x, at.y)
    expect (color.r - red).abs() < 40 and (color.b - blue).abs() < 40
  }

  tab.click("Save the tracing")
  wait(1s)
  [picture] = tab.downloads() else panic("there should be one download")
  expect picture.name == "dung-ball-first-rise.png" and picture.body[1..4] == "PNG".bytes
}

test "ten kicks that fall short end with a tracing too, and there's no eleventh" {
  set_time_limit(2m)
  tab = open_game()
  play(tab, List.filled(10, shot(0, 0, 1)))
  tab.press("space")
  expect status(tab) == "Out of kicks" and kicks_left(tab) == "0 kicks left"
  wait(2s)
  expect tab.stored(:local, "scores") is none
  expect tab.count(css(".legend li")) == 10 and not tab.is_visible("On to The Terraces")

  tab.press("escape")
  wait(3s)
  expect not is_tracing_open(tab) and tab.is_disabled("Direction")
  tab.press_in("See the tracing", "space")
  tab.click("Try again")
  expect kicks_left(tab) == "10 kicks left" and tab.value("Off center") == "100"
}

// Three kicks up First Rise, after which 315, 100, 100 parks past the hollow.
fn approach_the_hollow() -> BrowserTab {
  tab = open_small()
  play(tab, approach)
  expect status(tab).ends_with(", 80% of the way up.")
  tab
}

test "a ball that parks past the hollow costs one kick, and the hill can still be won" {
  set_time_limit(2m)
  tab = approach_the_hollow()
  play(tab, [shot(315, 100, 100)])
  expect status(tab) == stopped_past and kicks_left(tab) == "6 kicks left"
  expect tab.value("Direction") == "315" and tab.value("Off center") == "100"
  expect tab.texts(css(".checks dd"))[1] == "Holds on 14° earth"

  play(tab, [shot(0, 100, 52)])
  expect status(tab) == "Home in 5 kicks!"
  expect hill_shown(tab) == ["First Rise", "Par 4 · Best 5"]
  wait(7s)
  expect legend(tab)
    == legend_of_four[..3].list()
      + ["315°, 100%, strength 100: parked past the hollow", legend_of_four[3]]

  expect_inked(tab, played(:first_rise, approach + [shot(315, 100, 100), shot(0, 100, 52)]))
}

test "a tenth kick that parks past the hollow ends the climb with no score" {
  set_time_limit(3m)
  tab = approach_the_hollow()
  for left in reverse 0..7 {
    play(tab, [shot(315, 100, 100)])
    expect status(tab) == if left > 0 { stopped_past } else { "Out of kicks" }
    expect kicks_left(tab) == "{words.kicks(left)} left"
  }

  wait(2s)
  expect legend(tab).size == 10
  expect legend(tab)[3..].all(line => line == "315°, 100%, strength 100: parked past the hollow")
  expect hill_shown(tab) == ["First Rise", "Par 4"]
  expect tab.stored(:local, "scores") is none
}

// Whether the drawing of this kick could hide a point of an earlier one.
fn may_cover(kick: Kick, point: Vector) -> Bool {
  (kick.roll.ball.center - point).length() < 1.3
    or kick.roll.path.any(other => (other - point).length() < 0.6)
}

// A line's smoothing can shift its color by a shade.
fn is_ink(color: TestColor, ink: Str) -> Bool {
  [r, g, b] = (codec.from_hex(ink.replace("#", "")) else []) else panic("an ink should be #rrggbb")
  [color.r - r, color.g - g, color.b - b].all(error => error.abs() <= 4)
}

// Samples each kick's path on the canvas, wherever nothing is drawn over it.
fn expect_inked(tab: BrowserTab, round: Round, least_samples: Int = 10) {
  sheet = Sheet(round)
  labels = sheet.labels(round)
  shrink = tab.bounding_box(css(".tracing")).width / 1800.0
  var sampled = 0
  for i, kick in round.kicks {
    uncovered = kick.roll.path.filter(point => {
      not round.kicks[i + 1..].any(later => may_cover(later, point))
    })

    // The caption is along the top.
    clear = uncovered.map(point => sheet.place(point)).filter(at => {
      at.y > 165.0 and labels.all(label => (label - at).length() > 23.0)
    })

    for stretch in clear.chunks(30) {
      color = tab.color_at(css(".tracing"), stretch[0].x * shrink, stretch[0].y * shrink)
      expect is_ink(color, inks[i])
      sampled += 1
    }
  }

  expect sampled >= least_samples
}

// A climb takes seconds to play in a browser, so there's one for each hill, and not hundreds.
fn random_plan(hill: Hill) -> Plan {
  var rng = random.new(u64(Int(hill)))
  shots = List.filled_by(10, _ => {
    Shot { bearing: rng.below(360), offset: 50 + rng.below(51), strength: 1 + rng.below(100) }
  })

  Plan { hill, sure_kicks: rng.below(route(hill).size + 1), shots }
}

test "each hill ends with a tracing of its own kicks, and none from a climb that was given up" {
  set_time_limit(10m)
  plan = random_plan(each(Hill.all))
  tab = open_small()
  play(tab, [shot(210, 100, 72)])
  tab.click("Kick")
  tab.click(match plan.hill {
    :first_rise => "Start over"
    hill => "{Int(hill) + 1}. {hill.title}"
  })

  tab.click("Give up")
  round = plan.played()
  var legend = List<Text>()
  for i, kick in round.kicks {
    shot = plan.shot(i)
    play(tab, [shot])
    settings = "{shot.bearing}°, {shot.offset}%, strength {shot.strength}"
    legend.push("{settings}: {words.outcome(plan.hill, kick.ending)}")
  }

  wait(7s)
  expect tab.texts(css(".legend li")) == legend
  expect_inked(tab, round)
}

test "a hill that's left before its tracing comes out doesn't pass that on to the next" {
  set_time_limit(2m)
  tab = open_small()
  play(tab, route(:first_rise))
  tab.click("4. Red Dunes")
  wait(3s)
  expect kicks_left(tab) == "10 kicks left" and not is_tracing_open(tab)

  play(tab, route(:dunes))
  wait(7s)
  expect_inked(tab, played(:dunes, route(:dunes)))

  // A second tracing in one visit is laid out anew.
  tab.click("On to The Kopje")
  play(tab, route(:kopje))
  wait(7s)
  expect tab.count(css(".legend li")) == 6
  expect_inked(tab, played(:kopje, route(:kopje)))
}

// Each of the ten kicks has an ink that no other has.
expect Set.of(inks.map(ink => "{ink}")).size == 10

fn expect_clear_and_in_view(tab: BrowserTab) {
  expect tab.bounding_box(css(".tracing")).width > 300.0
  parts = tab.bounding_boxes(css(".tracing, .tracing-dialog :is(h2, li, button), .link-to-copy"))
  expect_apart_inside(tab.bounding_box(css(".tracing-dialog")), parts)
}

// The first has the most buttons and the longest lines, and the second has a taller picture.
test "on a phone, either way up, the tracing is clear and all its buttons are in view"
    with Copier = Refusing {} {
  set_time_limit(2m)
  round = each(
    played(:first_rise, approach + List.filled(6, shot(315, 100, 100)) + [shot(0, 100, 52)]),
    played(:terraces, route(:terraces)[..2].list() + List.filled(8, shot(180, 100, 1))),
  )

  (width, height) = each((390, 800), (844, 390))
  tab = open_phone(width, height)
  tab.store(:local, "climb", json.encode(Kept { climb: climb_of(round) }), is_heard: false)
  tab.reload()
  wait(7s)
  sheet = tab.bounding_box(css(".tracing-dialog"))
  expect sheet.y >= 0.0 and sheet.y + sheet.height <= F64(height)
  expect tab.count(css(".legend li")) == 10
  expect_clear_and_in_view(tab)
  tab.click("Copy a link")
  expect tab.is_visible(css(".link-to-copy"))
  expect_clear_and_in_view(tab)
}

// The tracing so far

const so_far = "Tracing so far"
const rolled_away = "0°, 60%, strength 71: rolled away"

test "the tracing so far is offered once a kick has ended, and is inked at once" {
  set_time_limit(2m)
  tab = open_small()
  expect not tab.is_visible(so_far)
  kick(tab, shot(210, 100, 72))
  expect status(tab) == "Rolling…"
  expect becomes_true(21s, () => {
    expect tab.is_visible(so_far) == (status(tab) != "Rolling…")
    tab.is_visible(so_far)
  })

  tab.resize(1280, 800)
  tab.click(so_far)
  expect_inked(tab, played(:first_rise, [shot(210, 100, 72)]), least_samples: 5)
  expect heading(tab) == ["1 kick so far", "9 kicks left."] and legend(tab) == legend_of_four[..1]
  expect tracing_buttons(tab) == ["Save the tracing", "Watch again", "Copy a link", "Keep going"]
}

test "the tracing so far has every kick, and gains those that are made after a look" {
  set_time_limit(2m)
  tab = open_small()
  play(tab, approach[..2])
  kick(tab, shot(0, 60, 71))
  expect not tab.is_visible(so_far)
  let_it_settle(tab)
  tab.click(so_far)
  expect heading(tab) == ["3 kicks so far", "7 kicks left."]
  expect legend(tab) == legend_of_four[..2].list() + [rolled_away]

  tab.click("Keep going")
  play(tab, approach[..2])
  tab.click(so_far)
  expect heading(tab) == ["5 kicks so far", "5 kicks left."]
  expect legend(tab) == legend_of_four[..2].list() + [rolled_away] + legend_of_four[..2].list()
  shots = approach[..2].list() + [shot(0, 60, 71)] + approach[..2].list()
  expect_inked(tab, played(:first_rise, shots))
}

test "on a phone, the tracing so far is all in view, and its button covers nothing" {
  set_time_limit(2m)
  (width, height) = each((390, 800), (844, 390))
  tab = open_phone(width, height)
  play(tab, route(:first_rise))
  tab.click("Start over")
  play(tab, List.filled(9, shot(0, 60, 71)))
  expect tab.texts(css(".sky button")) == ["Watch your best", so_far]

  // The buttons keep out of the map's whole column, however tall the hill is.
  (scene, map) = (tab.bounding_box(css(".scene")), map_box(tab, :first_rise))
  column = BoundingBox { ..scene, x: map.x, width: map.width }
  parts = [column] + tab.bounding_boxes(css("header button, .sky button, .kick"))
  expect_apart_inside(window_box(width, height), parts)

  tab.tap(so_far)
  wait(1s)
  expect heading(tab) == ["9 kicks so far", "1 kick left."]
  expect legend(tab) == List<Text>.filled(9, rolled_away)
  sheet = tab.bounding_box(css(".tracing-dialog"))
  expect sheet.y >= 0.0 and sheet.y + sheet.height <= F64(height)
  expect_clear_and_in_view(tab)
}
