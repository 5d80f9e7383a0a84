// How scent looks, by daylight and under the lamp.
import test_tabs { wait }
import ./doodling { color_at, draw, looks_wet, move_to, open_page, wait_for_frame }

with test_tabs

test "scent glistens where it's drawn, and then dries invisible" {
  set_time_limit(3m)
  tab = open_page()
  draw(tab, "Scent", [(560, 82), (680, 82)])
  move_to(tab, 680, 200)
  wait_for_frame()
  expect looks_wet(tab, 620, 82) and not looks_wet(tab, 680, 150)
  wait(8s)
  expect not looks_wet(tab, 620, 82)
}

test "the lamp shows where the scent is, even while the colony is paused" {
  set_time_limit(3m)
  tab = open_page()
  tab.click("Rewind")
  wait_for_frame()
  tab.click("Show scent")
  wait_for_frame()
  expect color_at(tab, 180, 560).b > 230 and color_at(tab, 330, 500).b == 108
}
