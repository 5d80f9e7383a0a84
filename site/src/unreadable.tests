// What the page does when the browser has a drawing that it can't read.
import test_tabs { BrowserTab, open_blank_tab, wait }
import ./doodling { draw, ledger, opening_counts, wait_for_frame }

with test_tabs

const warning = "A saved drawing couldn't be opened."
const open_other = "Open another of your drawings"

// A drawing of presses with one tool, as it's stored.
fn drawing(tool: Str, presses: Int) -> Text {
  press = `{"tool":"` + tool + `","start":{"x":1600,"y":1600},"points":[]}`
  `{"nest":{"x":5760,"y":10240},"marks":[` + List.filled(presses, press).join(",") + "]}"
}

fn shelf_of(drawings: [Text]) -> Text {
  `{"stet_version":2,"sketches":[` + drawings.join(",") + "]}"
}

fn open_with(stored: Str) -> BrowserTab {
  tab = open_blank_tab()
  tab.set_frame_rate(4)
  tab.store(:local, "sketch", stored)
  tab.visit("/")
  tab
}

fn is_in_storage(tab: BrowserTab, text: Str) -> Bool {
  tab.stored_keys(:local).any(key => tab.stored(:local, key)?.contains(text) == true)
}

test "the drawings beside an unreadable one open, and all of them outlast later saves" {
  set_time_limit(5m)
  tab = open_with(shelf_of([drawing("crumbs", 1), drawing("crumbs", 3), drawing("honey", 1)]))
  expect ledger(tab).dropped == 750 and tab.is_visible(warning)

  draw(tab, "Crumbs", [(300, 300)])
  tab.reload()
  expect ledger(tab).dropped == 1000 and not tab.is_visible(warning)
  for dropped in [250, 1000] {
    tab.click(open_other)
    expect ledger(tab).dropped == dropped
  }

  expect is_in_storage(tab, drawing("honey", 1)) and not tab.is_visible(warning)
}

test "if nothing stored can be read, the page says so, keeps the text and opens on the cat" {
  set_time_limit(5m)
  text = each(`{broken`, drawing("honey", 1))
  tab = open_with(each(text, shelf_of([text])))
  expect ledger(tab).dropped == 1500 and tab.is_visible(warning)
  draw(tab, "Crumbs", [(100, 100)])
  tab.reload()
  expect ledger(tab).dropped == 1750 and is_in_storage(tab, text) and not tab.is_visible(warning)
}

test "each unreadable drawing that another tab stores is reported once, when this one is in view" {
  set_time_limit(5m)
  tab = open_with(shelf_of([drawing("crumbs", 1)]))
  var drawings: List<Text> = [drawing("crumbs", 1)]
  for tool in ["honey", "jam"] {
    tab.hide()
    drawings.push(drawing(tool, 1))
    tab.store(:local, "sketch", shelf_of(drawings))
    wait(20s)
    tab.show()
    wait_for_frame()
    expect tab.is_visible(warning)

    wait(20s)
    tab.hide()
    tab.show()
    wait_for_frame()
    expect not tab.is_visible(warning)
  }
}

test "a save keeps unreadable text that its tab hadn't heard of, and any that was kept before" {
  set_time_limit(5m)
  tab = open_with(shelf_of([drawing("crumbs", 1)]))
  texts: List<Text> = [`{broken`, `{"stet_version":3,"sketches":[]}`, drawing("honey", 1)]
  for text in [texts[0], texts[1], shelf_of([texts[2]])] {
    tab.store(:local, "sketch", text, is_heard: false)
    draw(tab, "Crumbs", [(300, 300)])
  }

  tab.reload()
  expect ledger(tab).dropped == 1000 and texts.all(text => is_in_storage(tab, text))
}

test "discarding the last readable drawing leaves the unreadable one, word for word" {
  set_time_limit(3m)
  tab = open_with(shelf_of([drawing("crumbs", 1), drawing("honey", 1)]))
  expect ledger(tab).dropped == 250 and tab.is_visible(warning)
  tab.click("Draw your own")
  expect tab.is_visible("Discard this drawing and its portraits?")
  tab.click("Discard")
  expect tab.stored(:local, "sketch") == shelf_of([drawing("honey", 1)])

  tab.reload()
  expect ledger(tab) == opening_counts and not tab.is_visible(warning)
}
