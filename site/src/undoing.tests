// Undo, on drawings that were opened as well as those that were just drawn.
import test_tabs { BrowserTab }
import ./helpers { all_on_ground }
import ./page_tests/doodling {
  draw, hold, ledger, looks_wet, open_blank_sheet, open_page, tab_to_paper, wait_for_frame,
}

with test_tabs

const hint = "Rewind to undo a mark."

fn has_line_and(tab: BrowserTab, dropped: Int) -> Bool {
  wait_for_frame()
  looks_wet(tab, 200, 202) and ledger(tab) == all_on_ground(dropped)
}

test "a mark from before a reload can be undone, once the ants are back in the nest" {
  set_time_limit(5m)
  tab = open_blank_sheet()
  draw(tab, "Scent", [(100, 202), (300, 202)])
  draw(tab, "Crumbs", [(100, 100)])
  tab.reload()
  expect not tab.is_visible(hint)

  tab.click("Release the ants")
  tab.press("ctrl+z")
  expect tab.is_disabled("Undo") and tab.is_visible(hint) and ledger(tab).dropped == 250

  tab.click("Rewind")
  for (button, dropped) in [("Undo", 0), ("Redo", 250), ("Undo", 0)] {
    tab.click(button)
    expect has_line_and(tab, dropped)
  }

  tab.reload()
  expect has_line_and(tab, 0)
}

test "120 marks are all taken back by 120 Undos" {
  set_time_limit(10m)
  tab = open_blank_sheet()
  tab_to_paper(tab)
  tab.press("c")
  for _ in 0..2 * 120 { tab.press("space") }
  expect ledger(tab).dropped == 120 * 250

  for _ in 0..120 { tab.press("ctrl+z") }
  expect ledger(tab).dropped == 0 and tab.is_disabled("Undo")
}

test "a held Undo stops short of the marks from before a reload, which take a press each" {
  set_time_limit(5m)
  tab = open_blank_sheet()
  for y in [100, 200, 300] { draw(tab, "Crumbs", [(100, y)]) }
  tab.reload()
  for y in [400, 500] { draw(tab, "Crumbs", [(100, y)]) }
  expect ledger(tab).dropped == 1250

  // A held Enter presses a button again and again.
  is_by_button = each(false, true)
  if is_by_button { tab.focus("Undo") } else { tab.key_down("ctrl") }
  for dropped in [750, 500] {
    hold(tab, if is_by_button { "enter" } else { "z" }, 6)
    expect ledger(tab).dropped == dropped
  }
}

test "Undo stops at a sample's own marks, and Rewind is suggested only while there's one more" {
  set_time_limit(5m)
  tab = open_page()
  expect not tab.is_visible(hint)
  draw(tab, "Crumbs", [(100, 100)])
  expect tab.is_visible(hint)

  tab.reload()
  expect ledger(tab).dropped == 1750
  tab.click("Undo")
  expect ledger(tab).dropped == 1500 and tab.is_disabled("Undo")
  tab.click("Release the ants")
  expect not tab.is_visible(hint)
}

test "another of the doodler's drawings can be undone, a press at a time" {
  set_time_limit(5m)
  (first, second) = (open_blank_sheet(), open_blank_sheet())
  for y in [100, 200, 300] { draw(first, "Crumbs", [(100, y)]) }
  draw(second, "Scent", [(100, 202)])
  second.click("Open another of your drawings")
  second.key_down("ctrl")
  hold(second, "z", 4)
  expect ledger(second).dropped == 500
}
