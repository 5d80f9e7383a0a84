// The colony's clock, Rewind and the lamp.
import test_tabs { css, role, wait }
import ./doodling { open_blank_sheet }

with test_tabs

test "starting a sample puts the tool back to Scent, and keeps the speed and the lamp" {
  set_time_limit(3m)
  tab = open_blank_sheet()
  for control in ["2×", "Show scent", "Fence", "Snail"] { tab.click(control) }
  expect tab.texts(css("[aria-pressed=true]")) == ["Scent", "2×"] and tab.is_checked("Show scent")

  // The clock starts at the first frame.
  wait(250ms + 5s)
  expect tab.texts(role(:timer)) == ["0:10"]
}
