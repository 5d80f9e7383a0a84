// What the page does when the browser has a drawing that it can't read.
import test_tabs { BrowserTab, wait }
import ./page_tests/doodling { draw, ledger, open_page, opening_counts, wait_for_frame }
import ./stored_text { drawing_text, mark_text, shelf_text }

with test_tabs

const warning = "A saved drawing couldn't be opened."
const open_other = "Open another of your drawings"

// A drawing of presses with one tool, as it's stored.
fn presses_of(tool: Str, count: Int) -> Text {
  drawing_text(List.filled(count, mark_text(tool, (1600, 1600))))
}

fn is_in_storage(tab: BrowserTab, text: Str) -> Bool {
  tab.stored_keys(:local).any(key => tab.stored(:local, key)?.contains(text) == true)
}

test "the drawings beside an unreadable one open, and all of them outlast later saves" {
  set_time_limit(5m)
  tab = open_page(stored: shelf_text([
    presses_of("crumbs", 1), presses_of("crumbs", 3), presses_of("honey", 1),
  ]))
  expect ledger(tab).dropped == 750 and tab.is_visible(warning)

  draw(tab, "Crumbs", [(300, 300)])
  tab.reload()
  expect ledger(tab).dropped == 1000 and not tab.is_visible(warning)
  for dropped in [250, 1000] {
    tab.click(open_other)
    expect ledger(tab).dropped == dropped
  }

  expect is_in_storage(tab, presses_of("honey", 1)) and not tab.is_visible(warning)
}

test "if nothing stored can be read, the page says so, keeps the text and opens on the cat" {
  set_time_limit(5m)
  text = each(`{broken`, presses_of("honey", 1))
  tab = open_page(stored: each(text, shelf_text([text])))
  expect ledger(tab).dropped == 1500 and tab.is_visible(warning)
  draw(tab, "Crumbs", [(100, 100)])
  tab.reload()
  expect ledger(tab).dropped == 1750 and is_in_storage(tab, text) and not tab.is_visible(warning)
}

test "each unreadable drawing that another tab stores is reported once, when this one is in view" {
  set_time_limit(5m)
  tab = open_page(stored: shelf_text([presses_of("crumbs", 1)]))
  var drawings: List<Text> = [presses_of("crumbs", 1)]
  for tool in ["honey", "jam"] {
    tab.hide()
    drawings.push(presses_of(tool, 1))
    tab.store(:local, "sketch", shelf_text(drawings))
    wait(20s)
    tab.show()
    wait_for_frame()
    expect tab.is_visible(warning)

    wait(20s)
    tab.hide()
    tab.show()
    wait_for_frame()
    expect not tab.is_visible(warning)
  }
}

test "a save keeps unreadable text that its tab hadn't heard of, and any that was kept before" {
  set_time_limit(5m)
  tab = open_page(stored: shelf_text([presses_of("crumbs", 1)]))
  texts: List<Text> = [`{broken`, `{"stet_version":3,"sketches":[]}`, presses_of("honey", 1)]
  for text in [texts[0], texts[1], shelf_text([texts[2]])] {
    tab.store(:local, "sketch", text, is_heard: false)
    draw(tab, "Crumbs", [(300, 300)])
  }

  tab.reload()
  expect ledger(tab).dropped == 1000 and texts.all(text => is_in_storage(tab, text))
}

test "discarding the last readable drawing leaves the unreadable one, word for word" {
  set_time_limit(3m)
  tab = open_page(stored: shelf_text([presses_of("crumbs", 1), presses_of("honey", 1)]))
  expect ledger(tab).dropped == 250 and tab.is_visible(warning)
  tab.click("Draw your own")
  expect tab.is_visible("Discard this drawing and its portraits?")
  tab.click("Discard")
  expect tab.stored(:local, "sketch") == shelf_text([presses_of("honey", 1)])

  tab.reload()
  expect ledger(tab) == opening_counts and not tab.is_visible(warning)
}
