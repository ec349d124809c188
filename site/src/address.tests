import test_tabs { BrowserTab, becomes_true, css, wait }
import ./helpers { approach, at_15, at_32, in_four, legend_of_four, rolled_off, route, shot }
import ./playing {
  Refusing, comes_to_say, heading, hill_shown, is_tracing_open, kick, kicks_left, legend,
  open_small, play, settings, status,
}

with test_tabs

const refusal = "That link isn't a climb."

fn all_stored(tab: BrowserTab) -> List<(Text, Text?)> {
  tab.stored_keys(:local).map(key => (key, tab.stored(:local, key)))
}

test "a link is the page's address and the climb" {
  set_time_limit(2m)
  tab = open_small("/?from=a#friend")
  play(tab, route(:first_rise))
  wait(2s)
  expect not tab.is_visible(refusal) and tab.address() == "/?from=a#friend"
  tab.click("Copy a link")
  expect becomes_true(1s, () => tab.is_visible("Link copied"))
  link = tab.copied() else panic("a link should be copied")
  expect link.starts_with("http") and link.ends_with("/?from=a#{in_four}")
  expect not tab.is_visible(css(".link-to-copy"))
}

test "a link that the browser won't copy is shown instead" with Copier = Refusing {} {
  set_time_limit(2m)
  tab = open_small("/#{in_four}")
  tab.click("Skip to the end")
  tab.click("Copy a link")
  expect becomes_true(1s, () => tab.has_text(css(".link-to-copy"), "/#{in_four}"))
  expect not tab.is_visible("Link copied")
}

test "a friend's link plays to its tracing, and changes nothing of the player's own" {
  set_time_limit(2m)
  tab = open_small()
  tab.click("4. Red Dunes")
  play(tab, [shot(10, 100, 32)])
  before = all_stored(tab)
  tab.visit(each("/#{in_four}", "/?anew#{in_four}"))
  expect hill_shown(tab)[0] == "First Rise" and status(tab) == "Watching: kick 1 of 4"
  for key in ["space", "left", "up", "i"] { tab.press(key) }
  tab.point_at(css(".scene"), 150.0, 200.0)
  tab.pointer_down()
  tab.point_at(css(".scene"), 20.0, 200.0)
  tab.pointer_up()
  expect settings(tab) == "210, 100, 72" and kicks_left(tab) == "10 kicks left"

  expect becomes_true(60s, () => is_tracing_open(tab))
  expect legend(tab) == legend_of_four and tab.address().ends_with("#{in_four}")
  tab.press("escape")
  for _ in 0..2 {
    expect hill_shown(tab)[0] == "Red Dunes" and not tab.address().has('#')
    expect status(tab) == at_15
    expect kicks_left(tab) == "9 kicks left" and settings(tab) == "147, 100, 32"
    expect tab.count(css("nav .won")) == 0 and all_stored(tab) == before
    tab.reload()
  }
}

test "a link can have every kind of ending, and earns no best" {
  set_time_limit(2m)
  tab = open_small(
    "/#climb=waterhole/0.30.87/315.100.34/135.100.100/330.100.98/210.100.100/0.100.100/300.100.46/300.100.47"
  )

  tab.click("Skip to the end")
  expect heading(tab)[0] == "Home in 8 kicks!"
  expect legend(tab).map(line => line.cut_text(": ").1 else "").join(", ")
    == "never settled, parked at 13%, parked at 37%, parked at 63%, parked at 89%, over the top, "
      + "parked past the hollow, home"
  expect hill_shown(tab) == ["Waterhole Bank", "Par 6"]

  lost = "/#climb=first-rise{"/0.60.71".repeat(10)}"
  tab.visit(lost)
  tab.click("Skip to the end")
  expect heading(tab)[0] == "Out of kicks"
  expect legend(tab) == List.filled(10, "0°, 60%, strength 71: rolled away")
  tab.click("Copy a link")
  expect becomes_true(1s, () => tab.copied() is some(link) and link.ends_with(lost))
  expect all_stored(tab).is_empty()
}

test "a link to a climb that isn't over stops at its tracing so far, and can't be played on" {
  set_time_limit(2m)
  link = "/#climb=first-rise/210.100.72/0.60.71/so-far"
  tab = open_small(link)
  expect status(tab) == "Watching: kick 1 of 2"
  if each(true, false) {
    tab.click("Skip to the end")
  } else {
    expect comes_to_say(tab, rolled_off)
    tab.press("space")
    expect becomes_true(2s, () => is_tracing_open(tab))
  }

  expect heading(tab) == ["2 kicks so far", "8 kicks left."]
  expect legend(tab) == [legend_of_four[0], "0°, 60%, strength 71: rolled away"]
  tab.click("Copy a link")
  expect becomes_true(1s, () => tab.copied() is some(copied) and copied.ends_with(link))
  tab.click("Stop watching")
  expect kicks_left(tab) == "10 kicks left" and tab.address() == "/" and all_stored(tab).is_empty()
}

test "kicks that are made again after a roll-away go the same way when played, kept or sent" {
  set_time_limit(2m)
  tab = open_small()
  tab.click("4. Red Dunes")
  play(tab, [shot(280, 100, 60), shot(250, 100, 99), shot(10, 30, 27)])
  expect status(tab) == rolled_off
  expect settings(tab) == "10, 30, 27"
  play(tab, [shot(280, 100, 60), shot(250, 100, 99)])
  tab.click("Tracing so far")
  lines = legend(tab)
  expect lines.map(line => line.cut_text(": ").1 else "").join(", ")
    == "parked at 17%, parked at 34%, rolled away, parked at 17%, parked at 34%"

  tab.reload()
  tab.click("Tracing so far")
  expect legend(tab) == lines
  tab.visit("/#climb=dunes/280.100.60/250.100.99/10.30.27/280.100.60/250.100.99/so-far")
  tab.click("Skip to the end")
  expect legend(tab) == lines
}

test "a friend who opens a link from the tracing so far sees the same kicks" {
  set_time_limit(2m)
  tab = open_small()
  play(tab, approach[..2])
  tab.click("Tracing so far")
  tab.click("Copy a link")
  expect becomes_true(1s, () => tab.is_visible("Link copied"))
  (_, some(fragment)) = (tab.copied() else "").cut('#') else panic("a link should be copied")
  friend = open_small("/#{fragment}", browser: "friend")
  friend.click("Skip to the end")
  expect friend.is_visible("2 kicks so far") and legend(friend) == legend_of_four[..2]
}

test "the tracing so far isn't offered while a link is watched, and is the player's own after" {
  set_time_limit(2m)
  tab = open_small()
  tab.click("4. Red Dunes")
  play(tab, [shot(10, 100, 32)])
  if each(true, false) { tab.click("Tracing so far") }
  tab.visit("/#{in_four}")
  expect comes_to_say(tab, "Watching: kick 2 of 4")
  expect not tab.is_visible("Tracing so far") and not is_tracing_open(tab)
  tab.click("Stop watching")
  tab.click("Tracing so far")
  expect hill_shown(tab)[0] == "Red Dunes"
  expect legend(tab) == ["10°, 100%, strength 32: parked at 15%"]
}

test "a link that isn't a climb is refused, and the player's game goes on" {
  set_time_limit(2m)
  tab = open_small()
  play(tab, approach[..1])
  for i, link in [
    in_four.replace("first-rise", "everest"),
    in_four.replace("210.100.72", "570.100.72"),
    in_four.replace("210.100.72", "210.101.72"),
    in_four.replace("210.100.72", "210.100.0"),
    in_four.replace("210.100.72", "210.100"),
    in_four.replace("/0.100.52", ""),
    "{in_four}/0.100.52",
    "climb=first-rise",
    "climb=first-rise{"/0.60.71".repeat(11)}",
  ] {
    // Every other one loads the page anew.
    page = "/?{i / 2}"
    tab.visit("{page}#{link}")
    expect tab.is_visible(refusal) and tab.address() == page
    expect status(tab) == at_32 and kicks_left(tab) == "9 kicks left"
    tab.click("Dismiss")
    expect becomes_true(2s, () => not tab.is_visible(refusal))

    // The next notice's × is in the same place, so a click any sooner would be half of a double
    // one.
    wait(1s)
  }
}

test "going Back, or pasting a bad link, stops the watching" {
  set_time_limit(2m)
  tab = open_small()
  tab.visit("/#{in_four}")
  expect status(tab) == "Watching: kick 1 of 4"
  if each(true, false) { tab.back() } else { tab.visit("/#climb=%zz") }
  expect tab.is_enabled("Kick") and tab.address() == "/"
}

test "a ball that's rolling waits while a link is watched, and a question about it goes" {
  set_time_limit(2m)
  tab = open_small()
  play(tab, approach)
  kick(tab, shot(0, 100, 52))
  tab.click("Start over")
  tab.visit("/#{in_four}")
  expect comes_to_say(tab, "Watching: kick 3 of 4") and not tab.is_visible("Give up this climb?")
  expect hill_shown(tab)[1] == "Par 4"
  tab.click("Stop watching")
  expect status(tab) == "Rolling…" and comes_to_say(tab, "Home in 4 kicks!")
  expect hill_shown(tab)[1] == "Par 4 · Best 4"
}

test "choosing a hill or starting over stops the watching, and then acts on the player's game" {
  set_time_limit(2m)
  tab = open_small()
  tab.click("4. Red Dunes")
  kick(tab, shot(10, 100, 32))
  for (button, asks) in [("4. Red Dunes", false), ("1. First Rise", true), ("Start over", true)] {
    tab.visit("/#{in_four}")
    tab.click(button)
    expect tab.is_visible("Give up this climb?") == asks and tab.address() == "/"
    if asks { tab.click("Keep going") }
    expect hill_shown(tab)[0] == "Red Dunes" and kicks_left(tab) == "9 kicks left"
  }

  tab.visit("/#{in_four}")
  tab.click("Start over")
  tab.click("Give up")
  expect hill_shown(tab)[0] == "Red Dunes" and kicks_left(tab) == "10 kicks left"
}
