// Crumbs on the paper, and in the ledger.
import test_tabs { wait }
import ./doodling { color_at, draw, ledger, open_blank_sheet, open_page }

with test_tabs

test "each pinch is counted, and the ledger adds up as the ants work" {
  set_time_limit(3m)
  tab = open_page()
  expect ledger(tab).dropped == 6 * 250
  draw(tab, "Crumbs", [(230, 640), (240, 640), (430, 640)])
  for _ in 0..5 {
    in_nest_before = ledger(tab).in_nest
    wait(1s)
    now = ledger(tab)
    expect now.dropped == 8 * 250 and now.add_up()
    expect now.on_ground > 1000 and 0 < now.in_jaws <= 700 and now.in_nest > in_nest_before
  }
}

test "crumbs and ants are drawn where they are" {
  set_time_limit(3m)
  tab = open_blank_sheet()
  draw(tab, "Crumbs", [(100, 300)])
  draw(tab, "Scent", [(362, 640), (362, 400)])
  across_pile = List.filled_by(12, step => color_at(tab, 88 + 2 * step, 300))
  expect across_pile.any(color => color.r > 200 and color.b < 120)

  heights = List.filled_by(12, step => 480 + 8 * step)
  expect heights.all(y => color_at(tab, 362, y).r > 100)
  tab.click("Release the ants")
  wait(6s)
  expect heights.count(y => color_at(tab, 362, y).r < 100) >= 4
}
