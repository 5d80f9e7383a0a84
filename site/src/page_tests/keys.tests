// The keyboard shortcuts.
import test_tabs { BrowserTab, css, wait }
import ../keys { commands }
import ./doodling { captions, draw, hold, ledger, open_blank_sheet, open_page, wait_for_frame }

with test_tabs

test "each shortcut does what the help says" {
  set_time_limit(3m)
  tab = open_blank_sheet()
  tab.click("How it works")
  expect tab.has_text(css("dl.shortcuts"), "Release or pause the ants")
  expect tab.has_text(css("dl.shortcuts"), "Cracker")
  expect tab.has_text(css("dialog"), "a cracker never runs out")
  expect tab.has_text(css("dl.shortcuts"), "Nest")
  expect tab.has_text(css("dialog"), "press with the Nest tool")
  tab.click("Close")

  for (key, tool) in [
    ("c", "Crumbs"), ("k", "Cracker"), ("f", "Fence"), ("e", "Eraser"), ("n", "Nest"),
    ("s", "Scent"),
  ] {
    tab.press(key)
    expect tab.attribute(tool, "aria-pressed") == "true"
  }

  draw(tab, "Crumbs", [(100, 100)])
  tab.press("ctrl+z")
  expect ledger(tab).dropped == 0
  tab.press("ctrl+shift+z")
  tab.press("p")
  wait(1s)

  // The ants are out now, so there's nothing that can be undone.
  for key in ["ctrl+z", "l", "t"] { tab.press(key) }
  expect ledger(tab).dropped == 250 and tab.is_checked("Show scent")

  // A title's letters aren't shortcuts.
  tab.click("Save strip")
  tab.type("Title", "lp")
  tab.click("Cancel")
  expect tab.is_checked("Show scent") and tab.is_visible("Pause")
}

test "holding the portrait's key takes one portrait" {
  set_time_limit(3m)
  tab = open_page()
  hold(tab, "t", 7)
  expect tab.texts(captions) == ["Original", "0:14"]
}

test "every one-key shortcut does no more when its key repeats" {
  set_time_limit(3m)
  tab = open_blank_sheet()
  tab.click("Release the ants")
  for command in commands.filter(it => not it.keys.has('+')) {
    tab.key_down(command.keys)
    pressed = settings(tab)
    for _ in 0..2 {
      wait_for_frame()
      tab.key_repeat(command.keys)
      expect settings(tab) == pressed
    }

    tab.key_up(command.keys)
    if tab.is_visible("Resume") { tab.click("Resume") }
  }
}

// The tool, the speed, the play button, the portraits and the lamp.
fn settings(tab: BrowserTab) -> (List<Text>, Bool) {
  (tab.texts(css("[aria-pressed=true], .play, #portraits b")), tab.is_checked("Show scent"))
}
