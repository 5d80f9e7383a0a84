// What the page makes of a drag with Fence, and what it shelters.
import test_tabs { BrowserTab }
import ../stored_text { drawing_text, fence_text, shelf_text }
import ./doodling { draw, full_size, looks_fenced, open_blank_sheet, wait_for_frame }

with test_tabs

fn shelters_ring_and_margin(tab: BrowserTab) -> Bool {
  wait_for_frame()
  looks_fenced(tab, 60, 360) and looks_fenced(tab, 10, 150) and not looks_fenced(tab, 60, 150)
}

test "a ring with a join, and with both ends carried to the edge, is stored as one mark" {
  set_time_limit(3m)
  tab = open_blank_sheet(window: full_size)
  draw(tab, "Fence", [(8, 300), (8, 400), (100, 400), (100, 320), (20, 320), (20, 8)])
  expect shelters_ring_and_margin(tab)

  corners = [
    (20, 300), (8, 300), (0, 300), (8, 300), (8, 400), (100, 400), (100, 320), (20, 320), (20, 8),
    (20, 0),
  ]
  expect tab.stored(:local, "sketch") == shelf_text([drawing_text([fence_text(corners)])])

  tab.reload()
  expect shelters_ring_and_margin(tab)
  tab.click("Undo")
  expect tab.stored(:local, "sketch") == shelf_text([])
}
