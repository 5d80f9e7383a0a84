// When the page asks before it loses a drawing or a portrait.
import test_tabs { BrowserTab, role, wait }
import ../helpers { all_on_ground }
import ../stored_text { other_drawing }
import ./doodling {
  captions, draw, ledger, open_blank_sheet, open_other, open_page, opening_counts,
}

with test_tabs

test "the page asks before it discards a doodler's own drawing, and not before a sample" {
  set_time_limit(3m)
  tab = open_page()
  tab.click("Castle")
  expect ledger(tab).dropped == 0 and tab.is_visible("Pause")

  // By the time that the pinch is down, each of the five crackers has shed two crumbs.
  wait(750ms)
  draw(tab, "Crumbs", [(50, 50)])
  tab.click("Draw your own")
  tab.click("Keep")
  expect ledger(tab).dropped == 250 + 5 * 2
  tab.click("Draw your own")
  tab.click("Discard")
  expect ledger(tab).dropped == 0 and tab.is_disabled("Undo")
}

test "the page asks before it discards a portrait that the doodler took" {
  set_time_limit(3m)
  button = each("Rewind", "Snail")
  tab = open_page()
  tab.click("Take portrait")
  tab.click(button)
  tab.press("escape")
  expect tab.count(captions) == 2
  tab.click(button)
  tab.click("Discard")
  expect tab.texts(captions) == ["Original"]
}

fn run_past_first_portrait(tab: BrowserTab) {
  wait(6500ms)
  expect tab.texts(captions) == ["Original", "0:30"]
}

test "an automatic portrait is asked about only if it's of the doodler's work, until it's removed" {
  set_time_limit(5m)
  question = "Discard the unsaved portraits?"
  tab = open_page()
  for control in ["5×", "Flower"] { tab.click(control) }
  run_past_first_portrait(tab)
  tab.click("Rewind")
  expect not tab.is_visible(question) and tab.texts(role(:timer)) == ["0:00"]

  draw(tab, "Crumbs", [(100, 100)])
  tab.click("Release the ants")
  run_past_first_portrait(tab)
  tab.click("Rewind")
  expect tab.is_visible(question)
  for control in ["Keep", "Remove the portrait at 0:30", "Rewind"] { tab.click(control) }
  expect not tab.is_visible(question) and ledger(tab) == all_on_ground(1750)

  tab.click("Undo")
  expect ledger(tab) == all_on_ground(1500) and tab.is_disabled("Undo")
  tab.reload()
  expect ledger(tab) == opening_counts
}

test "the page asks before another drawing replaces an unsaved portrait" {
  set_time_limit(3m)
  tab = open_page()
  tab.store(:local, "sketch", other_drawing)
  tab.click("Take portrait")
  for (answer, dropped) in [("Keep", 1500), ("Discard", 250)] {
    tab.click(open_other)
    tab.click(answer)
    expect ledger(tab).dropped == dropped
  }
}

test "the browser asks before a reload loses a portrait, and not once it's saved" {
  set_time_limit(5m)
  tab = open_page()
  draw(tab, "Crumbs", [(100, 100)])
  tab.click("Take portrait")
  tab.click("Save strip")
  tab.click("Download")
  wait(1s)
  tab.reload()
  expect tab.browser_messages() == []

  tab.click("Release the ants")
  wait(1s)
  tab.click("Take portrait")
  tab.reload()
  expect tab.browser_messages() == ["Leave site?"]
}

test "the browser asks before a reload loses a drawing that it had no room for" {
  set_time_limit(5m)
  tab = open_blank_sheet()
  draw(tab, "Crumbs", [(100, 100)])
  tab.set_storage_full(true)
  draw(tab, "Crumbs", [(100, 300)])
  tab.reload()
  expect tab.browser_messages() == ["Leave site?"] and ledger(tab).dropped == 250
}
