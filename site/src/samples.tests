import ./helpers { run, scent_near }
import ./sheet { Sheet }

test "in each sample, most ants are soon on the lines, and crumbs are coming home" {
  set_time_limit(120s)
  var sheet = Sheet(Sample.all[each(0..Sample.all.size)].sketch(), 1, ants: 200)
  run(edit sheet, 30)
  expect sheet.colony.ants.count(ant => sheet.drawn.at(ant.spot.cell()) > 0.0) > 120
  expect sheet.colony.in_nest > 0
}

test "the castle still has lines to at least four of its five crackers after five minutes" {
  set_time_limit(10m)
  places = [(175, 110), (545, 110), (360, 310), (110, 260), (610, 260)]
  var sheet = Sheet(Sample.castle.sketch(), each(1, 2, 3))
  expect sheet.crackers.spots() == places.map(((x, y)) => at(x, y)) and sheet.colony.dropped == 0
  run(edit sheet, 300)
  expect places.count(((x, y)) => scent_near(sheet, x, y) >= 0.05) >= 4
}
