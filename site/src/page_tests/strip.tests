// Saving the strip.
import test_tabs { wait }
import ./doodling { color_at, draw, open_blank_sheet, open_page }

with test_tabs

test "the saved strip has the original and then each portrait" {
  set_time_limit(3m)
  tab = open_page()
  expect tab.is_disabled("Save strip")
  tab.click("Take portrait")

  // This line comes after the portrait, so only the original has it.
  draw(tab, "Scent", [(560, 60), (680, 60)])
  tab.click("Save strip")
  expect color_at(tab, 600, 60, :strip(0)).b < 60
  expect color_at(tab, 600, 60, :strip(1)).b == 242

  tab.click("Download")
  wait(1s)
  [file] = tab.downloads() else panic("there should be one download")
  expect file.name == "ants-edit-your-drawing.png" and file.body[1..4] == "PNG".bytes
  expect file.body.be32(16) == 2 * 420 + 3 * 28 and file.body.be32(20) == 662

  // Nothing is unsaved now, so there's no question.
  tab.click("Rewind")
  expect tab.is_visible("Release the ants")
}

test "a portrait is saved as it was taken, though the ants work on and a line is erased" {
  set_time_limit(3m)
  tab = open_page()
  tab.click("Take portrait")
  for _ in 0..2 {
    tab.click("Save strip")
    tab.click("Download")
    wait(2s)
  }

  files = tab.downloads()
  expect files[0].body == files[1].body

  draw(tab, "Eraser", [(180, 560)])
  tab.click("Save strip")
  expect color_at(tab, 180, 561, :strip(0)).b == 242
  expect color_at(tab, 180, 561, :strip(1)).b < 60
}

test "the strip shows each cracker in the pictures of its own time" {
  set_time_limit(3m)
  tab = open_blank_sheet()
  draw(tab, "Cracker", [(240, 240)])
  tab.click("5×")
  tab.click("Release the ants")
  wait(2s)
  tab.click("Take portrait")
  draw(tab, "Eraser", [(240, 240)])
  draw(tab, "Cracker", [(480, 240)])

  tab.click("Save strip")
  expect color_at(tab, 240, 240, :strip(0)).b == 242
  expect color_at(tab, 480, 240, :strip(0)).b < 120
  expect color_at(tab, 240, 240, :strip(1)).b < 120
  expect color_at(tab, 480, 240, :strip(1)).b == 242
}

test "a title is printed on the strip, and a blank one gives the default" {
  set_time_limit(3m)
  tab = open_page()
  tab.click("Pause")
  tab.click("Take portrait")
  for title in ["Mittens", "  ", "Ants edited my drawing"] {
    tab.click("Save strip")
    tab.type("Title", title)
    tab.press("enter")
    wait(1s)
  }

  files = tab.downloads()
  expect files[0].body != files[1].body and files[1].body == files[2].body
}
