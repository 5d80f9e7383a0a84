// When portraits are taken, and what they show.
import test_tabs { css, role, wait }
import ./doodling { captions, draw, ledger, open_blank_sheet, open_page, opening_counts }

with test_tabs

test "with less motion, the cat opens paused at 0:14, and its portraits are the same on every run" {
  set_time_limit(5m)
  tab = open_page(wants_less_motion: true)
  wait(1s)
  expect tab.texts(role(:timer)) == ["0:14"] and ledger(tab) == opening_counts

  tab.click("5×")
  tab.click("Resume")
  wait(16s)
  expect tab.texts(captions) == ["Original", "0:30", "1:00", "1:30"]
  expect tab.texts(css("#portraits small"))[1..]
    == ["100% kept · 3% new", "100% kept · 14% new", "84% kept · 16% new"]
  expect tab.texts(css("#remark")) == ["“Trimmed for length.”"]
}

test "a full strip gets no portrait at 0:30, and is saved with all eight pictures" {
  set_time_limit(5m)
  tab = open_blank_sheet()
  draw(tab, "Scent", [(360, 640), (360, 400)])
  tab.click("Release the ants")
  wait(250ms)
  for _ in 0..7 {
    wait(1s)
    tab.click("Take portrait")
  }

  expect tab.is_visible("The strip is full. Remove one to take another.")
  tab.click("5×")
  wait(6s)
  expect tab.texts(role(:timer)) == ["0:37"]
  expect tab.texts(captions) == ["Original", "0:01", "0:02", "0:03", "0:04", "0:05", "0:06", "0:07"]

  tab.click("Save strip")
  tab.click("Download")
  wait(1s)
  [file] = tab.downloads() else panic("there should be one download")
  expect file.body.be32(16) == 3612 and file.body.be32(20) == 662
}
