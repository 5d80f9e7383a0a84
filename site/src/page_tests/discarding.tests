// When the page asks before it loses a drawing or a portrait.
import test_tabs { BrowserTab, css, role, wait }
import ../helpers { all_on_ground }
import ./doodling { draw, ledger, open_page, opening_counts }

with test_tabs

fn run_past_first_portrait(tab: BrowserTab) {
  wait(6500ms)
  expect tab.texts(css("#portraits b")) == ["Original", "0:30"]
}

test "an automatic portrait is asked about only if it's of the doodler's work, until it's removed" {
  set_time_limit(5m)
  question = "Discard the unsaved portraits?"
  tab = open_page()
  for control in ["5×", "Flower"] { tab.click(control) }
  run_past_first_portrait(tab)
  tab.click("Rewind")
  expect not tab.is_visible(question) and tab.texts(role(:timer)) == ["0:00"]

  draw(tab, "Crumbs", [(100, 100)])
  tab.click("Release the ants")
  run_past_first_portrait(tab)
  tab.click("Rewind")
  expect tab.is_visible(question)
  for control in ["Keep", "Remove the portrait at 0:30", "Rewind"] { tab.click(control) }
  expect not tab.is_visible(question) and ledger(tab) == all_on_ground(1750)

  tab.click("Undo")
  expect ledger(tab) == all_on_ground(1500) and tab.is_disabled("Undo")
  tab.reload()
  expect ledger(tab) == opening_counts
}
