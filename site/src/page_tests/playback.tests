// The colony's clock, its speed and Rewind.
import test_tabs { css, role, wait }
import ../helpers { all_on_ground }
import ./doodling { draw, ledger, open_blank_sheet, open_page }

with test_tabs

test "the colony's clock follows the speed, and stands still while it's paused" {
  set_time_limit(3m)
  tab = open_page()
  wait(2500ms)
  expect tab.texts(role(:timer)) == ["0:16"]
  tab.click("5×")
  wait(2s)
  expect tab.texts(role(:timer)) == ["0:26"]

  tab.click("Pause")
  paused = ledger(tab)
  wait(3s)
  expect tab.texts(role(:timer)) == ["0:26"] and ledger(tab) == paused
  tab.click("Resume")
  wait(1s)
  expect ledger(tab) != paused
}

test "rewinding puts back every crumb, including those dropped along the way" {
  set_time_limit(3m)
  tab = open_page()
  draw(tab, "Crumbs", [(230, 640)])
  tab.click("Rewind")
  wait(2s)
  expect ledger(tab) == all_on_ground(1750) and tab.texts(role(:timer)) == ["0:00"]
  expect tab.is_visible("Release the ants") and tab.is_disabled("Rewind")
}

test "starting a sample puts the tool back to Scent, and keeps the speed and the lamp" {
  set_time_limit(3m)
  tab = open_blank_sheet()
  for control in ["2×", "Show scent", "Fence", "Snail"] { tab.click(control) }
  expect tab.texts(css("[aria-pressed=true]")) == ["Scent", "2×"] and tab.is_checked("Show scent")

  // The clock starts at the first frame.
  wait(250ms + 5s)
  expect tab.texts(role(:timer)) == ["0:10"]
}
