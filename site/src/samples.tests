import ./helpers { run }
import ./sheet { Sheet }

test "in each sample, most ants are soon on the lines, and crumbs are coming home" {
  set_time_limit(120s)
  var sheet = Sheet(Sample.all[each(0..Sample.all.size)].sketch(), 1, ants: 200)
  run(edit sheet, 30)
  expect sheet.colony.ants.count(ant => sheet.drawn.at(ant.spot.cell()) > 0.0) > 120
  expect sheet.colony.in_nest > 0
}
