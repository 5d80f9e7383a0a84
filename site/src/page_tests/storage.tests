// The drawings that the browser keeps: after a reload, between tabs, and when one can't be read.
import test_tabs { BrowserTab, wait }
import ../helpers { all_on_ground }
import ../stored_text { drawing_text, mark_text, other_drawing, shelf_text }
import ./doodling {
  draw, ledger, looks_wet, open_blank_sheet, open_other, open_page, opening_counts, wait_for_frame,
}

with test_tabs

test "a drawing is still there after a reload, until it's discarded" {
  set_time_limit(3m)
  tab = open_blank_sheet()
  draw(tab, "Scent", [(100, 202), (300, 202)])
  for y in [300, 400] { draw(tab, "Crumbs", [(100, y)]) }
  tab.click("Undo")
  tab.reload()
  wait_for_frame()
  expect looks_wet(tab, 200, 202) and ledger(tab) == all_on_ground(250)
  expect tab.is_visible("Release the ants")

  tab.click("Castle")
  tab.click("Discard")
  tab.reload()
  expect ledger(tab).dropped == 6 * 250
}

test "a drawing that the page's first version saved is opened" {
  set_time_limit(3m)
  tab = open_page(stored: other_drawing)
  expect ledger(tab) == all_on_ground(250)
}

test "discarding a drawing in one tab leaves the drawing in another" {
  set_time_limit(5m)
  (first, second) = (open_blank_sheet(), open_blank_sheet())
  draw(first, "Crumbs", [(100, 100)])
  draw(second, "Crumbs", [(100, 300), (200, 300)])
  first.click("Draw your own")
  first.click("Discard")
  second.reload()
  expect ledger(second).dropped == 500
}

test "nothing that's done in a tab removes a drawing that another has saved" {
  set_time_limit(5m)
  is_heard = each(true, false)
  tab = open_blank_sheet()
  for step in ["Scent", "Undo", "Redo", "Release the ants", "Rewind", "Castle", "Discard", "Cat"] {
    tab.store(:local, "sketch", other_drawing, is_heard: is_heard)
    if step == "Scent" { draw(tab, step, [(100, 100)]) } else { tab.click(step) }
    expect tab.stored(:local, "sketch")?.contains(other_drawing) == true
  }
}

test "two tabs that change one drawing at the same time each keep their version" {
  set_time_limit(5m)
  first = open_blank_sheet()
  draw(first, "Crumbs", [(100, 100)])
  draw(first, "Scent", [(100, 200)])
  first.click("Undo")
  expect not first.is_visible(open_other)

  second = open_page()
  draw(first, "Crumbs", [(100, 300)])
  draw(second, "Crumbs", [(100, 400), (200, 400)])
  first.close()
  second.reload()
  for dropped in [750, 500, 750] {
    expect ledger(second).dropped == dropped
      and second.is_enabled("Undo")
      and second.is_disabled("Redo")
    second.click(open_other)
  }

  second.click("Draw your own")
  second.click("Discard")
  second.click(open_other)
  expect ledger(second).dropped == 750 and not second.is_visible(open_other)
}

test "a saved drawing that's off the paper is ignored" {
  set_time_limit(3m)
  tab = open_page()
  tab.store(:local, "sketch", drawing_text([mark_text("crumbs", (-1, 9))], nest: (9, 9)))
  tab.reload()
  expect ledger(tab).dropped == 6 * 250
}

const warning = "A saved drawing couldn't be opened."

// A drawing of presses with one tool, as it's stored.
fn presses_of(tool: Str, count: Int) -> Text {
  drawing_text(List.filled(count, mark_text(tool, (1600, 1600))))
}

fn is_in_storage(tab: BrowserTab, text: Str) -> Bool {
  tab.stored_keys(:local).any(key => tab.stored(:local, key)?.contains(text) == true)
}

test "the drawings beside an unreadable one open, and all of them outlast later saves" {
  set_time_limit(5m)
  tab = open_page(stored: shelf_text([
    presses_of("crumbs", 1), presses_of("crumbs", 3), presses_of("honey", 1),
  ]))
  expect ledger(tab).dropped == 750 and tab.is_visible(warning)

  draw(tab, "Crumbs", [(300, 300)])
  tab.reload()
  expect ledger(tab).dropped == 1000 and not tab.is_visible(warning)
  for dropped in [250, 1000] {
    tab.click(open_other)
    expect ledger(tab).dropped == dropped
  }

  expect is_in_storage(tab, presses_of("honey", 1)) and not tab.is_visible(warning)
}

test "if nothing stored can be read, the page says so, keeps the text and opens on the cat" {
  set_time_limit(5m)
  text = each(`{broken`, presses_of("honey", 1))
  tab = open_page(stored: each(text, shelf_text([text])))
  expect ledger(tab).dropped == 1500 and tab.is_visible(warning)
  draw(tab, "Crumbs", [(100, 100)])
  tab.reload()
  expect ledger(tab).dropped == 1750 and is_in_storage(tab, text) and not tab.is_visible(warning)
}

test "each unreadable drawing that another tab stores is reported once, when this one is in view" {
  set_time_limit(5m)
  tab = open_page(stored: shelf_text([presses_of("crumbs", 1)]))
  var drawings: List<Text> = [presses_of("crumbs", 1)]
  for tool in ["honey", "jam"] {
    tab.hide()
    drawings.push(presses_of(tool, 1))
    tab.store(:local, "sketch", shelf_text(drawings))
    wait(20s)
    tab.show()
    wait_for_frame()
    expect tab.is_visible(warning)

    wait(20s)
    tab.hide()
    tab.show()
    wait_for_frame()
    expect not tab.is_visible(warning)
  }
}

test "a save keeps unreadable text that its tab hadn't heard of, and any that was kept before" {
  set_time_limit(5m)
  tab = open_page(stored: shelf_text([presses_of("crumbs", 1)]))
  texts: List<Text> = [`{broken`, `{"stet_version":3,"sketches":[]}`, presses_of("honey", 1)]
  for text in [texts[0], texts[1], shelf_text([texts[2]])] {
    tab.store(:local, "sketch", text, is_heard: false)
    draw(tab, "Crumbs", [(300, 300)])
  }

  tab.reload()
  expect ledger(tab).dropped == 1000 and texts.all(text => is_in_storage(tab, text))
}

test "discarding the last readable drawing leaves the unreadable one, word for word" {
  set_time_limit(3m)
  tab = open_page(stored: shelf_text([presses_of("crumbs", 1), presses_of("honey", 1)]))
  expect ledger(tab).dropped == 250 and tab.is_visible(warning)
  tab.click("Draw your own")
  expect tab.is_visible("Discard this drawing and its portraits?")
  tab.click("Discard")
  expect tab.stored(:local, "sketch") == shelf_text([presses_of("honey", 1)])

  tab.reload()
  expect ledger(tab) == opening_counts and not tab.is_visible(warning)
}
