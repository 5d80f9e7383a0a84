// The Cracker tool, and what becomes of a cracker.
import test_tabs { BrowserTab, css, role, wait }
import ../helpers { Counts, all_on_ground }
import ./doodling {
  advice, color_at, draw, full_size, ledger, open_blank_sheet, shows_flag, tab_to_paper,
  wait_for_frame,
}

with test_tabs

const too_close = "There's a cracker there already."
const none_left = "Twelve crackers is the whole packet. Erase one first."

// A cracker has less blue in it than the paper has, and far more than a crumb.
fn shows_cracker(tab: BrowserTab, x: Int, y: Int) -> Bool {
  color = color_at(tab, x - 11, y + 4)
  color.r > 240 and 170 < color.b < 205
}

test "a press puts down one cracker, unless it's too near another or the packet is empty" {
  set_time_limit(5m)
  tab = open_blank_sheet(window: full_size)
  draw(tab, "Cracker", [(100, 100)])
  expect not tab.is_visible(too_close)
  draw(tab, "Cracker", [(139, 100)])
  expect tab.is_visible(too_close) and not shows_cracker(tab, 139, 100)
  draw(tab, "Cracker", [(140, 100)])
  draw(tab, "Cracker", [(300, 300), (400, 300), (500, 300)])
  expect not shows_cracker(tab, 400, 300) and not shows_cracker(tab, 500, 300)

  row = List.filled_by(9, index => (100 + 60 * index, 450))
  for place in row { draw(tab, "Cracker", [place]) }
  expect not tab.is_visible(none_left)
  draw(tab, "Cracker", [(600, 200)])
  expect tab.is_visible(none_left) and not shows_cracker(tab, 600, 200)

  places = [(100, 100), (140, 100), (300, 300)] + row
  expect places.all(((x, y)) => shows_cracker(tab, x, y)) and ledger(tab) == Counts {}
  tab.click("Undo")
  for _ in 0..2 {
    wait_for_frame()
    expect places.filter(((x, y)) => shows_cracker(tab, x, y)) == places[..11]
    tab.reload()
  }
}

test "a refused press isn't saved, and leaves Redo as it was" {
  set_time_limit(3m)
  tab = open_blank_sheet()
  for x in [100, 300] { draw(tab, "Cracker", [(x, 300)]) }
  tab.click("Undo")
  saved = tab.stored(:local, "sketch")
  draw(tab, "Cracker", [(110, 300), (500, 300)])
  expect tab.stored(:local, "sketch") == saved and not shows_cracker(tab, 500, 300)

  tab.click("Redo")
  wait_for_frame()
  expect shows_cracker(tab, 100, 300) and shows_cracker(tab, 300, 300)
}

test "the Cracker tool comes after Crumbs, says what it does, and works from the keyboard" {
  set_time_limit(3m)
  tab = open_blank_sheet()
  expect tab.texts(css(".tools button"))
    == ["Scent", "Crumbs", "Cracker", "Fence", "Eraser", "Nest"]
  tab_to_paper(tab)
  for key in ["k", "up", "up", "up", "up", "space", "left", "left", "left", "space"] {
    tab.press(key)
  }

  wait_for_frame()
  expect shows_cracker(tab, 360, 576) and not shows_cracker(tab, 312, 576)
  expect tab.is_visible(
    "Put down a cracker. It sheds two crumbs a second for as long as the ants keep coming."
  )

  for key in ["right", "space"] { tab.press(key) }
  expect tab.is_visible(too_close)
  expect tab.attribute("Draw with the keyboard", "aria-pressed") == "false"
}

test "a cracker sheds by the colony's clock at any speed, and its heap shows on top of it" {
  set_time_limit(3m)
  (speed, time) = each(("1×", 5s), ("5×", 1s))
  tab = open_blank_sheet()
  draw(tab, "Cracker", [(100, 100)])
  expect not shows_heap(tab, 100, 100)
  tab.click(speed)
  tab.click("Release the ants")
  wait(time)
  tab.click("Pause")
  wait(2s)
  expect tab.texts(role(:timer)) == ["0:05"] and ledger(tab) == all_on_ground(10)
  expect shows_heap(tab, 100, 100)

  tab.click("Rewind")
  wait_for_frame()
  expect shows_cracker(tab, 100, 100) and ledger(tab) == Counts {}
}

// Only a crumb is this yellow.
fn shows_heap(tab: BrowserTab, x: Int, y: Int) -> Bool {
  List
    .filled_by(9, step => color_at(tab, x - 4 + step, y))
    .any(color => color.r > 215 and color.b < 100)
}

test "the eraser removes a cracker and leaves its heap, and Undo brings the cracker back" {
  set_time_limit(3m)
  tab = open_blank_sheet()
  draw(tab, "Cracker", [(100, 100)])
  tab.click("5×")
  tab.click("Release the ants")
  wait(1s)
  tab.click("Pause")
  draw(tab, "Eraser", [(100, 100)])
  expect tab.is_visible("Rub out scent, fences and crackers. Only the ants can clear away crumbs.")
  expect not shows_cracker(tab, 100, 100) and shows_heap(tab, 100, 100)
  expect ledger(tab) == all_on_ground(10)

  for (button, is_shown) in [("Rewind", false), ("Undo", true), ("Redo", false)] {
    tab.click(button)
    wait_for_frame()
    expect shows_cracker(tab, 100, 100) == is_shown and ledger(tab) == Counts {}
  }
}

test "a neglected cracker is flagged, even in a corner, and the advice says what to do" {
  set_time_limit(5m)
  tab = open_blank_sheet(window: (1280, 720))
  draw(tab, "Scent", [(360, 640), (360, 700)])
  for place in [(2, 100), (717, 2)] { draw(tab, "Cracker", [place]) }
  expect tab.texts(advice) == ["Fence off anything precious, and then release the ants."]
  tab.click("5×")
  tab.click("Release the ants")
  wait(7750ms)
  expect tab.texts(role(:timer)) == ["0:38"] and tab.texts(advice) == []
  expect not shows_flag(tab, 23, 121) and not shows_flag(tab, 696, 23)

  wait(500ms)
  expect tab.texts(advice)
    == ["The ants are neglecting a cracker. Draw a line from it to their traffic."]
  expect shows_flag(tab, 23, 121) and shows_flag(tab, 696, 23)
}
