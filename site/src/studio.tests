import test_tabs
import ./doodling { draw, ledger, open_blank_sheet }

with test_tabs

test "discarding a drawing in one tab leaves the drawing in another" {
  set_time_limit(5m)
  (first, second) = (open_blank_sheet(), open_blank_sheet())
  draw(first, "Crumbs", [(100, 100)])
  draw(second, "Crumbs", [(100, 300), (200, 300)])
  first.click("Draw your own")
  first.click("Discard")
  second.reload()
  expect ledger(second)[3] == 500
}

// A pinch of crumbs, as the page's first version saved it.
const other_drawing =
  `{"nest":{"x":9,"y":9},"marks":[{"tool":"crumbs","start":{"x":4321,"y":9},"points":[]}]}`

test "nothing that's done in a tab removes a drawing that another has saved" {
  set_time_limit(5m)
  is_heard = each(true, false)
  tab = open_blank_sheet()
  for step in ["Scent", "Undo", "Redo", "Release the ants", "Rewind", "Castle", "Discard", "Cat"] {
    tab.store(:local, "sketch", other_drawing, is_heard: is_heard)
    if step == "Scent" { draw(tab, step, [(100, 100)]) } else { tab.click(step) }
    expect tab.stored(:local, "sketch")?.contains(`{"x":4321,"y":9}`) == true
  }
}
