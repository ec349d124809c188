import ./climb { Shot }
import ./helpers { KicksSoFar, Plan, played, route, shot }
import ./hills { Hill }

test "the whole path is on the sheet, and fills most of its width" {
  hill = each(Hill.all)
  round = played(hill, route(hill))
  sheet = Sheet(round)
  points = inked(round, 1.0).flat_map(path => path.map(point => sheet.place(point)))
  expect points.all(point => 0.0 < point.x < 1800.0 and 0.0 < point.y < F64(sheet.height))
  expect points.any(point => point.x < 300.0) and points.any(point => point.x > 1350.0)
}

test "the kicks are inked in order, and in the end all of them" {
  round = played(:first_rise, route(:first_rise))
  paths = round.kicks.map(kick => kick.roll.path)
  expect inked(round, 0.0).is_empty()
  expect inked(round, 1.0) == paths
  [first, second] = inked(round, 0.4) else panic("two fifths should end in the second kick")
  expect first == paths[0] and second == paths[1][..second.size] and second.size < paths[1].size
}

test "a climb that gets nowhere is drawn larger, and no kick's number hides another" {
  round = played(:star_ridge, List.filled(10, shot(180, 100, 1)))
  sheet = Sheet(round)
  expect sheet.scale > 45.0
  labels = sheet.labels(round)
  expect labels.size == 10
  for i, label in labels {
    expect labels[..i].all(other => (other - label).length() > 38.0)
    expect label.y + 19.0 < F64(sheet.height)
  }
}

fn expect_all_on_the_sheet(round: Round) {
  sheet = Sheet(round)
  points = round.kicks.flat_map(kick => kick.roll.path.map(point => sheet.place(point)))
  expect points.all(point => 0.0 < point.x < 1800.0 and 0.0 < point.y < F64(sheet.height))
  expect_numbers_fit(sheet, round)
}

fn expect_numbers_fit(sheet: Sheet, round: Round) {
  labels = sheet.labels(round)
  expect labels.size == round.kicks.size
  for i, label in labels {
    expect labels[..i].all(other => (other - label).length() > 38.0)
    expect 19.0 < label.x < 1781.0 and 19.0 < label.y < F64(sheet.height) - 19.0
  }
}

test "any climb's paths and numbers are all on its sheet" (plan: Plan) {
  expect_all_on_the_sheet(plan.played())
}

test "the paths and numbers so far are all on the sheet" (plan: Plan, count: KicksSoFar) {
  expect_all_on_the_sheet(plan.played(most_kicks: count))
}

// Few climbs crowd the edge by chance, so this slides the climb toward it.
test "the numbers fit however near to the sheet's edge the kicks began" (plan: Plan, room: u8) {
  round = plan.played()
  var sheet = Sheet(round)
  furthest = round.kicks.map(kick => sheet.place(kick.roll.start.under.point).x).max()
  sheet.origin.x += max(0.0, 1780.0 - F64(room) - (furthest else panic("a climb has a kick")))
  expect_numbers_fit(sheet, round)
}

test "the numbers of many kicks from near the top stay on the sheet" {
  hill = each(Hill.all)
  shots: List<Shot> = [shot(0, 100, 100)]
  expect_all_on_the_sheet(Plan { hill, sure_kicks: route(hill).size - 1, shots }.played())
}

test "the numbers of kicks that get no further stay on a sheet that's cropped to the climb" {
  kicks: List<Shot> = [shot(48, 100, 100), shot(351, 100, 92), shot(0, 100, 96), shot(157, 100, 86)]
  expect_all_on_the_sheet(played(:waterhole, kicks + List.filled(6, shot(150, 100, 1))))
}
