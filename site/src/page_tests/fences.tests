// What the page makes of a drag with Fence, and what that shelters.
import test_tabs { BrowserTab, css, wait }
import ../stored_text { drawing_text, fence_text, shelf_text }
import ./doodling {
  advice, captions, draw, full_size, looks_fenced, move_to, open_blank_sheet, open_page,
  wait_for_frame,
}

with test_tabs

test "the Fence tool says to leave the nest outside" {
  set_time_limit(3m)
  tab = open_blank_sheet()
  tab.click("Fence")
  expect tab.is_visible(
    "Ring a favorite detail, and leave the nest outside. No ant can cross, and what they can't reach never fades."
  )
}

test "a ring that's nearly closed shelters what's inside, until the eraser opens it" {
  set_time_limit(3m)
  tab = open_page()
  draw(tab, "Fence", [(560, 40), (680, 40), (680, 160), (560, 160), (560, 65)])
  expect looks_fenced(tab, 620, 100) and not looks_fenced(tab, 620, 200)
  draw(tab, "Eraser", [(620, 160)])
  expect looks_fenced(tab, 622, 40) and not looks_fenced(tab, 620, 100)
}

test "a ring stops sheltering while the eraser is still held down" {
  set_time_limit(3m)
  tab = open_blank_sheet()
  draw(tab, "Fence", [(200, 200), (400, 200), (400, 400), (200, 400), (200, 200)])
  expect looks_fenced(tab, 300, 300)
  tab.click("Eraser")
  move_to(tab, 200, 300)
  tab.pointer_down()
  wait_for_frame()
  expect not looks_fenced(tab, 300, 300)
}

test "a ring stands when it's drawn across, even if the eraser is picked up during the drag" {
  set_time_limit(3m)
  tab = open_blank_sheet()
  draw(tab, "Fence", [(200, 200), (400, 200), (400, 400), (200, 400), (200, 200)])
  for tool in ["Scent", "Crumbs"] {
    tab.click(tool)
    move_to(tab, 130, 300)
    tab.pointer_down()
    tab.press_in(tool, "e")
    move_to(tab, 200, 300)
    tab.pointer_up()
    wait_for_frame()
    expect tab.is_visible(css(".eraser")) and looks_fenced(tab, 350, 250)
  }
}

test "a ring that runs on past its start keeps the line inside it, and is one mark" {
  set_time_limit(5m)
  tab = open_blank_sheet()
  draw(tab, "Scent", [(120, 300), (240, 300)])
  draw(tab, "Fence", [(180, 200), (280, 200), (280, 400), (80, 400), (80, 196), (220, 196)])
  expect looks_fenced(tab, 180, 350) and looks_fenced(tab, 218, 195)

  tab.click("Undo")
  wait_for_frame()
  for (x, y) in [(180, 350), (180, 198), (218, 195), (280, 302)] {
    expect not looks_fenced(tab, x, y)
  }

  tab.click("Redo")
  tab.reload()
  wait_for_frame()
  expect looks_fenced(tab, 180, 350)

  draw(tab, "Crumbs", [(360, 560)])
  tab.click("5×")
  tab.click("Release the ants")
  wait(19s)
  expect tab.texts(captions).last() == "1:30"
  expect tab.texts(css("#portraits small")).last()?.starts_with("100% kept") == true
}

test "a saved ring that was left open opens as it was" {
  set_time_limit(3m)
  corners = [(180, 200), (280, 200), (280, 400), (80, 400), (80, 196), (220, 196)]
  tab = open_page(stored: drawing_text([fence_text(corners)]))
  wait_for_frame()
  expect looks_fenced(tab, 280, 302) and not looks_fenced(tab, 180, 350)
}

fn shelters_top(tab: BrowserTab) -> Bool {
  wait_for_frame()
  looks_fenced(tab, 300, 150) and not looks_fenced(tab, 300, 450)
}

test "a fence from edge to edge shelters what's beyond it, and is one mark" {
  set_time_limit(5m)
  tab = open_blank_sheet()
  draw(tab, "Fence", [(3, 300), (712, 300)])
  expect shelters_top(tab) and tab.has_text(advice, "Draw anything")

  tab.click("Undo")
  expect not shelters_top(tab) and tab.is_disabled("Undo")
  expect [2, 360, 718].all(x => not looks_fenced(tab, x, 300))

  tab.click("Redo")
  tab.click("Release the ants")
  wait(1s)
  tab.click("Rewind")
  expect shelters_top(tab)
  tab.reload()
  expect shelters_top(tab)
}

test "a fence that's dragged slowly off the paper reaches its edge" {
  set_time_limit(3m)
  tab = open_blank_sheet()
  draw(tab, "Fence", [(1, 300), (717, 300), (719, 300), (740, 300)])
  expect looks_fenced(tab, 300, 150) and not looks_fenced(tab, 300, 450)
}

test "a fence that starts 20 pixels from the edge shelters nothing" {
  set_time_limit(3m)
  tab = open_blank_sheet()
  draw(tab, "Fence", [(20, 300), (712, 300)])
  expect looks_fenced(tab, 718, 300) and not looks_fenced(tab, 10, 300) and not shelters_top(tab)
}

test "a saved fence that stops short of the edge opens as it was" {
  set_time_limit(3m)
  tab = open_page(stored: drawing_text([fence_text([(3, 300), (712, 300)])]))
  expect not shelters_top(tab) and looks_fenced(tab, 362, 300) and not looks_fenced(tab, 718, 300)
}

fn shelters_ring_and_margin(tab: BrowserTab) -> Bool {
  wait_for_frame()
  looks_fenced(tab, 60, 360) and looks_fenced(tab, 10, 150) and not looks_fenced(tab, 60, 150)
}

test "a ring with a join, and with both ends carried to the edge, is stored as one mark" {
  set_time_limit(3m)
  tab = open_blank_sheet(window: full_size)
  draw(tab, "Fence", [(8, 300), (8, 400), (100, 400), (100, 320), (20, 320), (20, 8)])
  expect shelters_ring_and_margin(tab)

  corners = [
    (20, 300), (8, 300), (0, 300), (8, 300), (8, 400), (100, 400), (100, 320), (20, 320), (20, 8),
    (20, 0),
  ]
  expect tab.stored(:local, "sketch") == shelf_text([drawing_text([fence_text(corners)])])

  tab.reload()
  expect shelters_ring_and_margin(tab)
  tab.click("Undo")
  expect tab.stored(:local, "sketch") == shelf_text([])
}
