// What the page makes of a fence that ends near the paper's edge, runs on past its start, or rings
// the nest.
import math { tau }
import test_tabs { BrowserTab, css, wait }
import ./page_tests/doodling { draw, looks_fenced, open_blank_sheet, open_page, wait_for_frame }
import ./stored_text { drawing_text, fence_text }

with test_tabs

fn shelters_top(tab: BrowserTab) -> Bool {
  wait_for_frame()
  looks_fenced(tab, 300, 150) and not looks_fenced(tab, 300, 450)
}

test "a fence from edge to edge shelters what's beyond it, and is one mark" {
  set_time_limit(5m)
  tab = open_blank_sheet()
  draw(tab, "Fence", [(3, 300), (712, 300)])
  expect shelters_top(tab) and tab.has_text(css("#advice"), "Draw anything")

  tab.click("Undo")
  expect not shelters_top(tab) and tab.is_disabled("Undo")
  expect [2, 360, 718].all(x => not looks_fenced(tab, x, 300))

  tab.click("Redo")
  tab.click("Release the ants")
  wait(1s)
  tab.click("Rewind")
  expect shelters_top(tab)
  tab.reload()
  expect shelters_top(tab)
}

test "a fence that starts 20 pixels from the edge shelters nothing" {
  set_time_limit(3m)
  tab = open_blank_sheet()
  draw(tab, "Fence", [(20, 300), (712, 300)])
  expect looks_fenced(tab, 718, 300) and not looks_fenced(tab, 10, 300) and not shelters_top(tab)
}

test "a saved fence that stops short of the edge opens as it was" {
  set_time_limit(3m)
  tab = open_page(stored: drawing_text([fence_text([(3, 300), (712, 300)])]))
  expect not shelters_top(tab) and looks_fenced(tab, 362, 300) and not looks_fenced(tab, 718, 300)
}

test "a ring that runs on past its start keeps the line inside it, and is one mark" {
  set_time_limit(5m)
  tab = open_blank_sheet()
  draw(tab, "Scent", [(120, 300), (240, 300)])
  draw(tab, "Fence", [(180, 200), (280, 200), (280, 400), (80, 400), (80, 196), (220, 196)])
  expect looks_fenced(tab, 180, 350) and looks_fenced(tab, 218, 195)

  tab.click("Undo")
  wait_for_frame()
  for (x, y) in [(180, 350), (180, 198), (218, 195), (280, 302)] {
    expect not looks_fenced(tab, x, y)
  }

  tab.click("Redo")
  tab.reload()
  wait_for_frame()
  expect looks_fenced(tab, 180, 350)

  draw(tab, "Crumbs", [(360, 560)])
  tab.click("5×")
  tab.click("Release the ants")
  wait(19s)
  expect tab.texts(css("#portraits b")).last() == "1:30"
  expect tab.texts(css("#portraits small")).last()?.starts_with("100% kept") == true
}

test "a saved ring that was left open opens as it was" {
  set_time_limit(3m)
  corners = [(180, 200), (280, 200), (280, 400), (80, 400), (80, 196), (220, 196)]
  tab = open_page(stored: drawing_text([fence_text(corners)]))
  wait_for_frame()
  expect looks_fenced(tab, 280, 302) and not looks_fenced(tab, 180, 350)
}

test "the Fence tool says to leave the nest outside" {
  set_time_limit(3m)
  tab = open_blank_sheet()
  tab.click("Fence")
  expect tab.is_visible(
    "Ring a favorite detail, and leave the nest outside. No ant can cross, and what they can't reach never fades."
  )
}

test "the advice is that the nest is fenced in, until the eraser opens its ring" {
  set_time_limit(5m)
  tab = open_blank_sheet()
  warning = "The nest is fenced in, so the ants can't reach most of the paper. Erase a gap."
  ring = List.filled_by(13, step => {
    angle = tau * F64(step) / 12.0
    (
      360 + (80.0 * angle.cos()).to_int_clamped(-80, 80),
      620 + (80.0 * angle.sin()).to_int_clamped(-80, 80),
    )
  })

  draw(tab, "Fence", ring)
  expect looks_fenced(tab, 100, 300) and not looks_fenced(tab, 360, 580)
  expect tab.texts(css("#advice p")) == [warning]
  for tool in ["Scent", "Crumbs"] {
    draw(tab, tool, [(100, 100)])
    expect tab.texts(css("#advice p")) == [warning]
  }

  draw(tab, "Eraser", [(360, 540)])
  expect tab.texts(css("#advice p")) == ["Fence off anything precious, and then release the ants."]
}
