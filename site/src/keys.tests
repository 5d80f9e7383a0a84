import test_tabs { css, wait }
import ./doodling { draw, ledger, open_blank_sheet }

with test_tabs

test "each shortcut does what the help says" {
  set_time_limit(3m)
  tab = open_blank_sheet()
  tab.click("How it works")
  expect tab.has_text(css("dl.shortcuts"), "Release or pause the ants")
  tab.click("Close")

  for (key, tool) in [("c", "Crumbs"), ("f", "Fence"), ("e", "Eraser"), ("s", "Scent")] {
    tab.press(key)
    expect tab.attribute(tool, "aria-pressed") == "true"
  }

  draw(tab, "Crumbs", [(100, 100)])
  tab.press("ctrl+z")
  expect ledger(tab)[3] == 0
  tab.press("ctrl+shift+z")
  tab.press("p")
  wait(1s)

  // The ants are out now, so there's nothing that can be undone.
  for key in ["ctrl+z", "l", "t"] { tab.press(key) }
  expect ledger(tab)[3] == 250 and tab.is_checked("Show scent")

  // A title's letters aren't shortcuts.
  tab.click("Save strip")
  tab.type("Title", "lp")
  tab.click("Cancel")
  expect tab.is_checked("Show scent") and tab.is_visible("Pause")
}
