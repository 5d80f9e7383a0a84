import test_tabs { role, wait }
import ./doodling { color_at, draw, ledger, open_page, wait_for_frame }
import ./helpers { all_on_ground }

with test_tabs

test "the colony's clock follows the speed, and stands still while it's paused" {
  set_time_limit(3m)
  tab = open_page()
  wait(2500ms)
  expect tab.texts(role(:timer)) == ["0:16"]
  tab.click("5×")
  wait(2s)
  expect tab.texts(role(:timer)) == ["0:26"]

  tab.click("Pause")
  paused = ledger(tab)
  wait(3s)
  expect tab.texts(role(:timer)) == ["0:26"] and ledger(tab) == paused
  tab.click("Resume")
  wait(1s)
  expect ledger(tab) != paused
}

test "rewinding puts back every crumb, including those dropped along the way" {
  set_time_limit(3m)
  tab = open_page()
  draw(tab, "Crumbs", [(230, 640)])
  tab.click("Rewind")
  wait(2s)
  expect ledger(tab) == all_on_ground(1750) and tab.texts(role(:timer)) == ["0:00"]
  expect tab.is_visible("Release the ants") and tab.is_disabled("Rewind")
}

test "the lamp shows where the scent is, even while the colony is paused" {
  set_time_limit(3m)
  tab = open_page()
  tab.click("Rewind")
  wait_for_frame()
  tab.click("Show scent")
  wait_for_frame()
  expect color_at(tab, 180, 560).b > 230 and color_at(tab, 330, 500).b == 108
}

test "the page opens paused for someone who prefers less motion" {
  set_time_limit(3m)
  tab = open_page(wants_less_motion: true)
  expect tab.is_visible("Resume")
}
