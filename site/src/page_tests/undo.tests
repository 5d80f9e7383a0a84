// Undo and Redo, on drawings that were opened as well as those that were just drawn.
import test_tabs { BrowserTab }
import ../helpers { Counts, all_on_ground }
import ./doodling {
  draw, hold, ledger, looks_fenced, looks_wet, open_blank_sheet, open_other, open_page,
  tab_to_paper, wait_for_frame,
}

with test_tabs

const hint = "Rewind to undo a mark."

test "marks can be undone and redone, but not while the ants are out" {
  set_time_limit(3m)
  tab = open_blank_sheet()
  expect tab.is_disabled("Undo") and tab.is_disabled("Redo")
  draw(tab, "Crumbs", [(100, 300)])
  draw(tab, "Scent", [(100, 202), (300, 202)])
  tab.click("Undo")
  wait_for_frame()
  expect not looks_wet(tab, 200, 202) and ledger(tab) == all_on_ground(250)
  tab.click("Redo")
  wait_for_frame()
  expect looks_wet(tab, 200, 202)

  tab.click("Release the ants")
  expect tab.is_disabled("Undo")
  tab.click("Rewind")
  for _ in 0..2 { tab.click("Undo") }
  expect ledger(tab) == Counts {}
}

fn has_line_and(tab: BrowserTab, dropped: Int) -> Bool {
  wait_for_frame()
  looks_wet(tab, 200, 202) and ledger(tab) == all_on_ground(dropped)
}

test "a mark from before a reload can be undone, once the ants are back in the nest" {
  set_time_limit(5m)
  tab = open_blank_sheet()
  draw(tab, "Scent", [(100, 202), (300, 202)])
  draw(tab, "Crumbs", [(100, 100)])
  tab.reload()
  expect not tab.is_visible(hint)

  tab.click("Release the ants")
  tab.press("ctrl+z")
  expect tab.is_disabled("Undo") and tab.is_visible(hint) and ledger(tab).dropped == 250

  tab.click("Rewind")
  for (button, dropped) in [("Undo", 0), ("Redo", 250), ("Undo", 0)] {
    tab.click(button)
    expect has_line_and(tab, dropped)
  }

  tab.reload()
  expect has_line_and(tab, 0)
}

test "120 marks are all taken back by 120 Undos" {
  set_time_limit(10m)
  tab = open_blank_sheet()
  tab_to_paper(tab)
  tab.press("c")
  for _ in 0..2 * 120 { tab.press("space") }
  expect ledger(tab).dropped == 120 * 250

  for _ in 0..120 { tab.press("ctrl+z") }
  expect ledger(tab).dropped == 0 and tab.is_disabled("Undo")
}

test "Undo stops at a sample's own marks, and Rewind is suggested only while there's one more" {
  set_time_limit(5m)
  tab = open_page()
  expect not tab.is_visible(hint)
  draw(tab, "Crumbs", [(100, 100)])
  expect tab.is_visible(hint)

  tab.reload()
  expect ledger(tab).dropped == 1750
  tab.click("Undo")
  expect ledger(tab).dropped == 1500 and tab.is_disabled("Undo")
  tab.click("Release the ants")
  expect not tab.is_visible(hint)
}

test "holding Undo's keys goes on undoing" {
  set_time_limit(3m)
  tab = open_blank_sheet()
  for y in [100, 200, 300] { draw(tab, "Crumbs", [(100, y)]) }
  tab.key_down("ctrl")
  hold(tab, "z", 1)
  tab.key_up("ctrl")
  expect ledger(tab).dropped == 250
}

test "a held Undo stops short of the marks from before a reload, which take a press each" {
  set_time_limit(5m)
  tab = open_blank_sheet()
  for y in [100, 200, 300] { draw(tab, "Crumbs", [(100, y)]) }
  tab.reload()
  for y in [400, 500] { draw(tab, "Crumbs", [(100, y)]) }
  expect ledger(tab).dropped == 1250

  // A held Enter presses a button again and again.
  is_by_button = each(false, true)
  if is_by_button { tab.focus("Undo") } else { tab.key_down("ctrl") }
  for dropped in [750, 500] {
    hold(tab, if is_by_button { "enter" } else { "z" }, 6)
    expect ledger(tab).dropped == dropped
  }
}

test "another of the doodler's drawings can be undone, a press at a time" {
  set_time_limit(5m)
  (first, second) = (open_blank_sheet(), open_blank_sheet())
  for y in [100, 200, 300] { draw(first, "Crumbs", [(100, y)]) }
  draw(second, "Scent", [(100, 202)])
  second.click(open_other)
  second.key_down("ctrl")
  hold(second, "z", 4)
  expect ledger(second).dropped == 500
}

test "a held Undo doesn't repeat onto older marks that were redone, and a click is a mark" {
  set_time_limit(5m)
  tab = open_blank_sheet()
  for y in [100, 200, 300] { draw(tab, "Crumbs", [(100, y)]) }
  tab.reload()
  for _ in 0..3 { tab.click("Undo") }

  for key in ["ctrl", "shift"] { tab.key_down(key) }
  hold(tab, "z", 4)
  tab.key_up("shift")
  expect ledger(tab).dropped == 750
  hold(tab, "z", 4)
  tab.key_up("ctrl")
  expect ledger(tab).dropped == 500 and tab.is_enabled("Redo")

  draw(tab, "Fence", [(400, 300)])
  expect [398, 400, 402].all(x => not looks_fenced(tab, x, 300)) and tab.is_disabled("Redo")
  tab.click("Undo")
  expect ledger(tab).dropped == 500
}
