// Drawing with the keyboard.
import test_tabs
import ../helpers { all_on_ground }
import ../sketch { Tool }
import ./doodling {
  draw, full_size, ledger, looks_wet, move_to, open_blank_sheet, paper, tab_to_paper,
  wait_for_frame,
}

with test_tabs

test "crumbs can be dropped with only a keyboard" {
  set_time_limit(3m)
  tab = open_blank_sheet()
  tab_to_paper(tab)
  for key in ["c", "space", "space"] { tab.press(key) }
  expect ledger(tab) == all_on_ground(250)
}

test "each tool makes the same mark from the keyboard as it does from the pointer" {
  set_time_limit(5m)
  tab = open_blank_sheet(window: full_size)
  for tool in Tool.all {
    before = tab.stored(:local, "sketch")
    tab.click(tool.label)
    tab_to_paper(tab)
    for key in ["space", "up", "left", "down", "right", "enter"] { tab.press(key) }
    by_keyboard = tab.stored(:local, "sketch")
    expect by_keyboard != before

    tab.click("Undo")
    draw(tab, tool.label, [(360, 640), (360, 624), (344, 624), (344, 640), (360, 640)])
    expect tab.stored(:local, "sketch") == by_keyboard
  }
}

test "the nib lifts when it loses the focus, and gives way to the pointer" {
  set_time_limit(3m)
  tab = open_blank_sheet()
  tab_to_paper(tab)
  for key in ["up", "up", "up", "space", "up", "shift+up", "tab", "shift+tab", "up", "up"] {
    tab.press(key)
  }

  wait_for_frame()
  expect looks_wet(tab, 360, 572) and not looks_wet(tab, 360, 560)

  tab.press("c")
  tab.key_down("enter")
  for _ in 0..2 { tab.key_repeat("enter") }
  tab.key_up("enter")
  move_to(tab, 100, 100)
  tab.pointer_down()
  tab.pointer_up()
  expect ledger(tab).dropped == 500
  tab.click("Undo")
  expect ledger(tab).dropped == 250
}

test "a nib at the edge doesn't shift the paper, and its unfinished mark isn't lost unasked" {
  set_time_limit(3m)
  tab = open_blank_sheet()
  place = tab.bounding_box(paper)
  tab_to_paper(tab)
  for _ in 0..6 { tab.press("down") }
  tab_to_paper(tab)
  expect tab.bounding_box(paper) == place

  tab.press("space")
  tab.reload()
  expect tab.browser_messages() == ["Leave site?"]
}
