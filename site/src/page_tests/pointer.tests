// Drags that are interrupted, by another finger or by a control.
import test_tabs
import ../helpers { all_on_ground }
import ./doodling { ledger, move_to, open_page, paper }

with test_tabs

test "a second finger is ignored, and an interrupted touch doesn't block the next" {
  set_time_limit(3m)
  tab = open_page()
  tab.click("Crumbs")
  tab.finger_down(paper, 50.0, 50.0)
  tab.finger_down(paper, 300.0, 50.0, finger: 2)
  tab.finger_move(paper, 500.0, 50.0, finger: 2)
  expect ledger(tab).dropped == 7 * 250
  tab.cancel_touch()
  tab.tap(paper)
  expect ledger(tab).dropped == 8 * 250
}

test "rewinding in the middle of a drag keeps what's been drawn, and ends the drag" {
  set_time_limit(3m)
  tab = open_page()
  tab.click("Crumbs")
  move_to(tab, 50, 50)
  tab.pointer_down()
  tab.press_in("Rewind", "enter")
  move_to(tab, 300, 50)
  tab.pointer_up()
  expect ledger(tab) == all_on_ground(1750)
}
