// The page as a whole. page_tests has a file for each of its behaviors.
import test_tabs { css, role, wait }
import ./helpers { all_on_ground }
import ./page_tests/doodling {
  captions, color_at, draw, ledger, open_blank_sheet, open_page, opening_counts,
}

with test_tabs

test "the page opens on a cat that the ants have already traced" {
  set_time_limit(3m)
  tab = open_page()
  expect color_at(tab, 180, 560).b < 180
  expect color_at(tab, 680, 40).b == 222
}

test "the page opens paused for someone who prefers less motion" {
  set_time_limit(3m)
  tab = open_page(wants_less_motion: true)
  expect tab.is_visible("Resume")
}

test "with less motion, the cat opens paused at 0:14, and its portraits are the same on every run" {
  set_time_limit(5m)
  tab = open_page(wants_less_motion: true)
  wait(1s)
  expect tab.texts(role(:timer)) == ["0:14"] and ledger(tab) == opening_counts

  tab.click("5×")
  tab.click("Resume")
  wait(16s)
  expect tab.texts(captions) == ["Original", "0:30", "1:00", "1:30"]
  expect tab.texts(css("#portraits small"))[1..]
    == ["100% kept · 3% new", "100% kept · 14% new", "84% kept · 16% new"]
  expect tab.texts(css("#remark")) == ["“Trimmed for length.”"]
}

test "README.md's example gets from a blank sheet to a saved strip" {
  set_time_limit(3m)
  tab = open_blank_sheet()
  draw(tab, "Scent", [(360, 640), (360, 360)])
  draw(tab, "Crumbs", [(360, 360)])
  expect ledger(tab) == all_on_ground(250)
  for control in ["5×", "Release the ants"] { tab.click(control) }
  wait(6500ms)
  tab.click("Pause")
  expect tab.texts(captions) == ["Original", "0:30"] and ledger(tab).in_nest > 0

  for control in ["Save strip", "Download"] { tab.click(control) }
  wait(1s)
  expect tab.downloads().map(file => file.name) == ["ants-edit-your-drawing.png"]
}

test "no run of random steps breaks the page" {
  set_time_limit(5m)
  open_page().run_random_steps(30)
}
