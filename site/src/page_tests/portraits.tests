// When portraits are taken, and what they show.
import test_tabs { css, role, wait }
import ./doodling { captions, color_at, draw, open_blank_sheet, open_page, wait_for_frame }

with test_tabs

test "portraits are taken on time, and show a neglected line cut and a fenced one kept" {
  set_time_limit(3m)
  tab = open_blank_sheet()
  draw(tab, "Scent", [(202, 202), (502, 202)])
  draw(tab, "Scent", [(202, 402), (502, 402)])
  draw(tab, "Fence", [(150, 150), (550, 150), (550, 250), (150, 250), (150, 150)])
  expect tab.is_disabled("Take portrait")
  tab.click("5×")
  tab.click("Release the ants")
  wait(19s)

  expect tab.texts(captions) == ["Original", "0:30", "1:00", "1:30"]
  expect tab.texts(css(".coming")) == ["Due at 2:00", "Due at 3:00"]
  expect tab.texts(css("#portraits small"))[2..] == ["100% kept · 0% new", "50% kept · 0% new"]
  expect tab.texts(css("#remark")) == ["“Kill your darlings.”"]
  expect color_at(tab, 350, 402, :portrait("The original drawing")).b < 60
  expect color_at(tab, 350, 202, :portrait("The drawing at 1:30")).b < 60
  expect color_at(tab, 350, 402, :portrait("The drawing at 1:30")).r == 184
}

test "one moment gets one portrait, and a full strip takes another once one is removed" {
  set_time_limit(3m)
  tab = open_page()
  tab.click("Pause")
  tab.click("Take portrait")
  expect tab.texts(captions) == ["Original", "0:14"] and tab.is_disabled("Take portrait")

  tab.click("Resume")
  wait(500ms)
  for _ in 0..6 {
    wait(1s)
    tab.click("Take portrait")
  }

  wait_for_frame()
  expect tab.is_disabled("Take portrait") and tab.count(css(".coming")) == 0
  tab.click("Remove the portrait at 0:16")
  expect tab.texts(captions) == ["Original", "0:14", "0:15", "0:17", "0:18", "0:19", "0:20"]
  expect tab.is_enabled("Take portrait") and tab.texts(css(".coming")) == ["Due at 0:30"]
}

test "a portrait keeps a cracker that's erased later, and the original has the present ones" {
  set_time_limit(3m)
  tab = open_blank_sheet()
  draw(tab, "Cracker", [(200, 200)])
  expect color_at(tab, 200, 200, :portrait("The original drawing")).b < 120
  tab.click("5×")
  tab.click("Release the ants")
  wait(2s)
  tab.click("Take portrait")
  draw(tab, "Eraser", [(200, 200)])
  draw(tab, "Cracker", [(500, 200)])

  expect color_at(tab, 200, 200, :portrait("The drawing at 0:10")).b < 120
  expect color_at(tab, 500, 200, :portrait("The drawing at 0:10")).b == 242
  expect color_at(tab, 200, 200, :portrait("The original drawing")).b == 242
  expect color_at(tab, 500, 200, :portrait("The original drawing")).b < 120
}

test "a full strip gets no portrait at 0:30, and is saved with all eight pictures" {
  set_time_limit(5m)
  tab = open_blank_sheet()
  draw(tab, "Scent", [(360, 640), (360, 400)])
  tab.click("Release the ants")
  wait(250ms)
  for _ in 0..7 {
    wait(1s)
    tab.click("Take portrait")
  }

  expect tab.is_visible("The strip is full. Remove one to take another.")
  tab.click("5×")
  wait(6s)
  expect tab.texts(role(:timer)) == ["0:37"]
  expect tab.texts(captions) == ["Original", "0:01", "0:02", "0:03", "0:04", "0:05", "0:06", "0:07"]

  tab.click("Save strip")
  tab.click("Download")
  wait(1s)
  [file] = tab.downloads() else panic("there should be one download")
  expect file.body.be32(16) == 3612 and file.body.be32(20) == 662
}
