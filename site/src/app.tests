// The page as a whole. page_tests has a file for each of its behaviors.
import test_tabs { css, role, wait }
import ./page_tests/doodling { captions, color_at, ledger, open_page, opening_counts }

with test_tabs

test "the page opens on a cat that the ants have already traced" {
  set_time_limit(3m)
  tab = open_page()
  expect color_at(tab, 180, 560).b < 180
  expect color_at(tab, 680, 40).b == 222
}

test "the page opens paused for someone who prefers less motion" {
  set_time_limit(3m)
  tab = open_page(wants_less_motion: true)
  expect tab.is_visible("Resume")
}

test "with less motion, the cat opens paused at 0:14, and its portraits are the same on every run" {
  set_time_limit(5m)
  tab = open_page(wants_less_motion: true)
  wait(1s)
  expect tab.texts(role(:timer)) == ["0:14"] and ledger(tab) == opening_counts

  tab.click("5×")
  tab.click("Resume")
  wait(16s)
  expect tab.texts(captions) == ["Original", "0:30", "1:00", "1:30"]
  expect tab.texts(css("#portraits small"))[1..]
    == ["100% kept · 3% new", "100% kept · 14% new", "84% kept · 16% new"]
  expect tab.texts(css("#remark")) == ["“Trimmed for length.”"]
}

test "no run of random steps breaks the page" {
  set_time_limit(5m)
  open_page().run_random_steps(30)
}
