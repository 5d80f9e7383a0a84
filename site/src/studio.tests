import test_tabs
import ./doodling { draw, ledger, open_blank_sheet }

with test_tabs

test "discarding a drawing in one tab leaves the drawing in another" {
  set_time_limit(5m)
  (first, second) = (open_blank_sheet(), open_blank_sheet())
  draw(first, "Crumbs", [(100, 100)])
  draw(second, "Crumbs", [(100, 300), (200, 300)])
  first.click("Draw your own")
  first.click("Discard")
  second.reload()
  expect ledger(second)[3] == 500
}
