import test_tabs { BrowserTab }
import ./doodling { draw, ledger, open_blank_sheet }
import ./sketch { Tool }

with test_tabs

// The paper comes just before the play button.
fn tab_to_paper(tab: BrowserTab) { tab.press_in("Release the ants", "shift+tab") }

test "crumbs can be dropped with only a keyboard" {
  set_time_limit(3m)
  tab = open_blank_sheet()
  tab_to_paper(tab)
  for key in ["c", "space", "space"] { tab.press(key) }
  expect ledger(tab) == [250, 0, 0, 250]
}

test "each tool makes the same mark from the keyboard as it does from the pointer" {
  set_time_limit(5m)
  tab = open_blank_sheet()

  // At this size, the screen has one pixel for each of the paper's.
  tab.resize(1600, 820)
  for tool in Tool.all {
    before = tab.stored(:local, "sketch")
    tab.click(tool.label)
    tab_to_paper(tab)
    for key in ["space", "up", "left", "down", "right", "enter"] { tab.press(key) }
    by_keyboard = tab.stored(:local, "sketch")
    expect by_keyboard != before

    tab.click("Undo")
    draw(tab, tool.label, [(360, 640), (360, 624), (344, 624), (344, 640), (360, 640)])
    expect tab.stored(:local, "sketch") == by_keyboard
  }
}
