import test_tabs { wait }
import ./helpers { all_on_ground }
import ./page_tests/doodling { draw, ledger, open_blank_sheet, open_page }
import ./stored_text { drawing_text, mark_text }

with test_tabs

test "discarding a drawing in one tab leaves the drawing in another" {
  set_time_limit(5m)
  (first, second) = (open_blank_sheet(), open_blank_sheet())
  draw(first, "Crumbs", [(100, 100)])
  draw(second, "Crumbs", [(100, 300), (200, 300)])
  first.click("Draw your own")
  first.click("Discard")
  second.reload()
  expect ledger(second).dropped == 500
}

// A pinch of crumbs, as the page's first version saved it.
const other_drawing = drawing_text([mark_text("crumbs", (4321, 9))], nest: (9, 9))

test "nothing that's done in a tab removes a drawing that another has saved" {
  set_time_limit(5m)
  is_heard = each(true, false)
  tab = open_blank_sheet()
  for step in ["Scent", "Undo", "Redo", "Release the ants", "Rewind", "Castle", "Discard", "Cat"] {
    tab.store(:local, "sketch", other_drawing, is_heard: is_heard)
    if step == "Scent" { draw(tab, step, [(100, 100)]) } else { tab.click(step) }
    expect tab.stored(:local, "sketch")?.contains(other_drawing) == true
  }
}

const open_other = "Open another of your drawings"

test "two tabs that change one drawing at the same time each keep their version" {
  set_time_limit(5m)
  first = open_blank_sheet()
  draw(first, "Crumbs", [(100, 100)])
  draw(first, "Scent", [(100, 200)])
  first.click("Undo")
  expect not first.is_visible(open_other)

  second = open_page()
  draw(first, "Crumbs", [(100, 300)])
  draw(second, "Crumbs", [(100, 400), (200, 400)])
  first.close()
  second.reload()
  for dropped in [750, 500, 750] {
    expect ledger(second).dropped == dropped
      and second.is_enabled("Undo")
      and second.is_disabled("Redo")
    second.click(open_other)
  }

  second.click("Draw your own")
  second.click("Discard")
  second.click(open_other)
  expect ledger(second).dropped == 750 and not second.is_visible(open_other)
}

test "a drawing that the page's first version saved is opened" {
  set_time_limit(3m)
  tab = open_page(stored: other_drawing)
  expect ledger(tab) == all_on_ground(250)
}

test "the page asks before another drawing replaces an unsaved portrait" {
  set_time_limit(3m)
  tab = open_page()
  tab.store(:local, "sketch", other_drawing)
  tab.click("Take portrait")
  for (answer, dropped) in [("Keep", 1500), ("Discard", 250)] {
    tab.click(open_other)
    tab.click(answer)
    expect ledger(tab).dropped == dropped
  }
}

test "the browser asks before a reload loses a portrait, and not once it's saved" {
  set_time_limit(5m)
  tab = open_page()
  draw(tab, "Crumbs", [(100, 100)])
  tab.click("Take portrait")
  tab.click("Save strip")
  tab.click("Download")
  wait(1s)
  tab.reload()
  expect tab.browser_messages() == []

  tab.click("Release the ants")
  wait(1s)
  tab.click("Take portrait")
  tab.reload()
  expect tab.browser_messages() == ["Leave site?"]
}

test "the browser asks before a reload loses a drawing that it had no room for" {
  set_time_limit(5m)
  tab = open_blank_sheet()
  draw(tab, "Crumbs", [(100, 100)])
  tab.set_storage_full(true)
  draw(tab, "Crumbs", [(100, 300)])
  tab.reload()
  expect tab.browser_messages() == ["Leave site?"] and ledger(tab).dropped == 250
}
