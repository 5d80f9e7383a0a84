// Undo and Redo, on drawings that were opened as well as those that were just drawn.
import test_tabs
import ./doodling { draw, hold, ledger, looks_fenced, open_blank_sheet }

with test_tabs

test "a held Undo doesn't repeat onto older marks that were redone, and a click is a mark" {
  set_time_limit(5m)
  tab = open_blank_sheet()
  for y in [100, 200, 300] { draw(tab, "Crumbs", [(100, y)]) }
  tab.reload()
  for _ in 0..3 { tab.click("Undo") }

  for key in ["ctrl", "shift"] { tab.key_down(key) }
  hold(tab, "z", 4)
  tab.key_up("shift")
  expect ledger(tab).dropped == 750
  hold(tab, "z", 4)
  tab.key_up("ctrl")
  expect ledger(tab).dropped == 500 and tab.is_enabled("Redo")

  draw(tab, "Fence", [(400, 300)])
  expect [398, 400, 402].all(x => not looks_fenced(tab, x, 300)) and tab.is_disabled("Redo")
  tab.click("Undo")
  expect ledger(tab).dropped == 500
}
