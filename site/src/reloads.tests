import test_tabs { wait }
import ./helpers { approach, at_61, legend_of_four, rolled_off, route, shot }
import ./playing {
  aim, hill_shown, kick, kicks_left, legend, let_it_settle, open_small, play, settings, status,
}
import ./words

with test_tabs

test "a reload brings the climb back as its last kick left it, and it can go on to a win" {
  set_time_limit(2m)
  tab = open_small()
  play(tab, approach[..2])
  aim(tab, shot(5, 100, 9))
  tab.reload()
  expect tab.browser_messages() == [] and hill_shown(tab) == ["First Rise", "Par 4"]
  expect status(tab) == at_61
  expect kicks_left(tab) == "8 kicks left"
  expect settings(tab) == "133, 100, 72"

  play(tab, [shot(300, 100, 52), shot(0, 100, 52)])
  expect status(tab) == "Home in 4 kicks!" and hill_shown(tab)[1] == "Par 4 · Best 4"
  wait(2s)
  expect legend(tab) == legend_of_four
}

test "a kick that's rolling at a reload counts, and is scored if it wins" {
  set_time_limit(2m)
  tab = open_small()
  kick(tab, shot(0, 60, 71))
  expect status(tab) == "Rolling…"
  tab.reload()
  expect status(tab) == rolled_off
  expect kicks_left(tab) == "9 kicks left"

  play(tab, approach)
  kick(tab, shot(0, 100, 52))
  expect status(tab) == "Rolling…"
  tab.reload()
  expect status(tab) == "Home in 5 kicks!" and hill_shown(tab)[1] == "Par 4 · Best 5"
  wait(2s)
  expect legend(tab) == ["0°, 60%, strength 71: rolled away"] + legend_of_four

  tab.reload()
  expect hill_shown(tab)[0] == "The Terraces" and kicks_left(tab) == "10 kicks left"
  expect tab.browser_messages() == []
}

test "a kick that rolls away during a reload can be made again with the controls untouched" {
  set_time_limit(2m)
  tab = open_small()
  tab.click("5. The Kopje")
  play(tab, [shot(20, 100, 34), shot(205, 100, 100)])
  kick(tab, shot(250, 30, 72))
  tab.reload()
  expect status(tab) == rolled_off
  expect kicks_left(tab) == "7 kicks left" and settings(tab) == "250, 30, 72"
  tab.click("Kick")
  let_it_settle(tab)
  tab.click("Tracing so far")
  expect legend(tab)[2..] == List<Text>.filled(2, "250°, 30%, strength 72: rolled away")
}

test "closing the tab on each kick gives none back, and the lost climb is shown once" {
  set_time_limit(2m)
  for left in reverse 1..=10 {
    tab = open_small()
    expect kicks_left(tab) == "{words.kicks(left)} left"
    kick(tab, shot(0, 60, 71))
    tab.close()
  }

  last = open_small()
  wait(2s)
  expect status(last) == "Out of kicks" and legend(last).size == 10
  last.reload()
  expect kicks_left(last) == "10 kicks left" and last.stored(:local, "scores") is none
}

test "a climb that's given up doesn't come back" {
  set_time_limit(2m)
  tab = open_small()
  tab.click("4. Red Dunes")
  tab.click("Kick")
  tab.click(each("Start over", "5. The Kopje"))
  tab.click("Give up")
  tab.reload()
  expect hill_shown(tab)[0] == "First Rise" and kicks_left(tab) == "10 kicks left"
}

test "a stored climb that's unreadable or impossible is dropped, and costs no best" {
  set_time_limit(2m)
  tab = open_small()
  play(tab, route(:first_rise))
  wait(2s)
  tab.click("On to The Terraces")
  kick(tab, shot(0, 60, 71))
  good = tab.stored(:local, "climb") else panic("the kick should be kept")
  entry = `{"bearing":0,"offset":60,"strength":71}`
  for spoiled in [
    good.first_bytes(30),
    good.replace("terraces", "everest"),
    good.replace("71", "0"),
    good.replace(entry, ""),
    good.replace(entry, List.filled(11, entry).join(",")),
  ] {
    tab.store(:local, "climb", spoiled, is_heard: false)
    tab.reload()
    expect hill_shown(tab)[0] == "The Terraces" and kicks_left(tab) == "10 kicks left"
  }

  tab.click("1. First Rise")
  expect hill_shown(tab) == ["First Rise", "Par 4 · Best 4"]
}

test "if the browser won't keep a kick, a reload asks first, and doesn't give that kick back" {
  set_time_limit(2m)
  tab = open_small()
  play(tab, approach[..1])
  tab.set_storage_full(true)
  play(tab, approach[1..2])
  expect kicks_left(tab) == "8 kicks left"
  tab.reload()
  expect tab.browser_messages() == ["Leave site?"] and kicks_left(tab) == "10 kicks left"
  tab.reload()
  expect tab.browser_messages() == ["Leave site?"]
}

test "once there's room again, the next kick keeps the whole climb" {
  set_time_limit(2m)
  tab = open_small()
  tab.set_storage_full(true)
  play(tab, approach[..1])
  tab.set_storage_full(false)
  play(tab, approach[1..2])
  tab.reload()
  expect tab.browser_messages() == [] and kicks_left(tab) == "8 kicks left"
}
