import test_tabs
import ./page_tests/doodling { color_at, open_page }

with test_tabs

test "the page opens on a cat that the ants have already traced" {
  set_time_limit(3m)
  tab = open_page()
  expect color_at(tab, 180, 560).b < 180
  expect color_at(tab, 680, 40).b == 222
}

test "no run of random steps breaks the page" {
  set_time_limit(5m)
  open_page().run_random_steps(30)
}
