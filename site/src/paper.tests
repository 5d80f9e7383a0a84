import test_tabs { BrowserTab }
import ./doodling { ledger, open_blank_sheet }

with test_tabs

// The paper comes just before the play button.
fn tab_to_paper(tab: BrowserTab) { tab.press_in("Release the ants", "shift+tab") }

test "crumbs can be dropped with only a keyboard" {
  set_time_limit(3m)
  tab = open_blank_sheet()
  tab_to_paper(tab)
  for key in ["c", "space", "space"] { tab.press(key) }
  expect ledger(tab) == [250, 0, 0, 250]
}
