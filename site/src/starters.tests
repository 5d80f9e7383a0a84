import test_tabs { wait }
import ./helpers { Counts, all_on_ground }
import ./page_tests/doodling {
  draw, ledger, looks_wet, open_blank_sheet, open_page, wait_for_frame,
}
import ./stored_text { drawing_text, mark_text }

with test_tabs

test "marks can be undone and redone, but not while the ants are out" {
  set_time_limit(3m)
  tab = open_blank_sheet()
  expect tab.is_disabled("Undo") and tab.is_disabled("Redo")
  draw(tab, "Crumbs", [(100, 300)])
  draw(tab, "Scent", [(100, 202), (300, 202)])
  tab.click("Undo")
  wait_for_frame()
  expect not looks_wet(tab, 200, 202) and ledger(tab) == all_on_ground(250)
  tab.click("Redo")
  wait_for_frame()
  expect looks_wet(tab, 200, 202)

  tab.click("Release the ants")
  expect tab.is_disabled("Undo")
  tab.click("Rewind")
  for _ in 0..2 { tab.click("Undo") }
  expect ledger(tab) == Counts {}
}

test "the page asks before it discards a doodler's own drawing, and not before a sample" {
  set_time_limit(3m)
  tab = open_page()
  tab.click("Castle")
  expect ledger(tab).dropped == 0 and tab.is_visible("Pause")

  // By the time that the pinch is down, each of the five crackers has shed two crumbs.
  wait(750ms)
  draw(tab, "Crumbs", [(50, 50)])
  tab.click("Draw your own")
  tab.click("Keep")
  expect ledger(tab).dropped == 250 + 5 * 2
  tab.click("Draw your own")
  tab.click("Discard")
  expect ledger(tab).dropped == 0 and tab.is_disabled("Undo")
}

test "a drawing is still there after a reload, until it's discarded" {
  set_time_limit(3m)
  tab = open_blank_sheet()
  draw(tab, "Scent", [(100, 202), (300, 202)])
  for y in [300, 400] { draw(tab, "Crumbs", [(100, y)]) }
  tab.click("Undo")
  tab.reload()
  wait_for_frame()
  expect looks_wet(tab, 200, 202) and ledger(tab) == all_on_ground(250)
  expect tab.is_visible("Release the ants")

  tab.click("Castle")
  tab.click("Discard")
  tab.reload()
  expect ledger(tab).dropped == 6 * 250
}

test "a saved drawing that's off the paper is ignored" {
  set_time_limit(3m)
  tab = open_page()
  tab.store(:local, "sketch", drawing_text([mark_text("crumbs", (-1, 9))], nest: (9, 9)))
  tab.reload()
  expect ledger(tab).dropped == 6 * 250
}
