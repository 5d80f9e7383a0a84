// What the advice says, and where it is.
import math { tau }
import test_tabs { BrowserTab, css, role, wait }
import ../helpers { Counts }
import ./doodling { draw, ledger, looks_fenced, open_blank_sheet, paper, shows_flag }

with test_tabs

test "a blank sheet talks the doodler through a first drawing" {
  set_time_limit(3m)
  tab = open_blank_sheet()
  advice = css("#advice")
  expect ledger(tab) == Counts {} and tab.has_text(advice, "Draw anything")
  for tool in ["Scent", "Eraser"] { draw(tab, tool, [(100, 300)]) }
  expect tab.has_text(advice, "Draw anything")
  draw(tab, "Scent", [(360, 640), (360, 500)])
  expect tab.has_text(advice, "drop crumbs")
  draw(tab, "Crumbs", [(360, 520)])
  expect tab.has_text(advice, "release the ants")
  draw(tab, "Fence", [(300, 460), (420, 460), (420, 580), (300, 580), (300, 460)])
  expect tab.has_text(advice, "Every pile is fenced off")

  tab.click("Undo")
  tab.click("Release the ants")
  wait(1s)
  expect tab.count(css("#advice p")) == 0
  tab.click("5×")
  wait(5s)
  expect tab.has_text(advice, "The crumbs have run out") and ledger(tab).on_ground == 0
}

test "the advice is that the nest is fenced in, until the eraser opens its ring" {
  set_time_limit(5m)
  tab = open_blank_sheet()
  warning = "The nest is fenced in, so the ants can't reach most of the paper. Erase a gap."
  ring = List.filled_by(13, step => {
    angle = tau * F64(step) / 12.0
    (
      360 + (80.0 * angle.cos()).to_int_clamped(-80, 80),
      620 + (80.0 * angle.sin()).to_int_clamped(-80, 80),
    )
  })

  draw(tab, "Fence", ring)
  expect looks_fenced(tab, 100, 300) and not looks_fenced(tab, 360, 580)
  expect tab.texts(css("#advice p")) == [warning]
  for tool in ["Scent", "Crumbs"] {
    draw(tab, tool, [(100, 100)])
    expect tab.texts(css("#advice p")) == [warning]
  }

  draw(tab, "Eraser", [(360, 540)])
  expect tab.texts(css("#advice p")) == ["Fence off anything precious, and then release the ants."]
}

// Whether the advice lies wholly between Undo and the paper, and within the window's width.
fn is_advice_in_the_clear(tab: BrowserTab) -> Bool {
  (advice, undo) = (tab.bounding_box(css("#advice p")), tab.bounding_box("Undo"))
  undo.y + undo.height <= advice.y
    and advice.y + advice.height <= tab.bounding_box(paper).y
    and not tab.overflows_horizontally(css("html"))
}

test "on a phone, the advice covers none of the paper, and doesn't shift it" {
  set_time_limit(5m)
  tab = open_blank_sheet()
  (width, height) = each((320, 740), (360, 740), (844, 1100))
  tab.resize(width, height)
  place = tab.bounding_box(paper)
  draw(tab, "Scent", [(360, 640), (100, 100)])
  draw(tab, "Cracker", [(100, 100)])
  expect tab.texts(css("#advice p")) == ["Fence off anything precious, and then release the ants."]
  expect is_advice_in_the_clear(tab) and tab.bounding_box(paper) == place

  tab.click("Release the ants")
  wait(1s)
  expect tab.count(css("#advice p")) == 0 and tab.bounding_box(paper) == place

  // This brings on the longest advice.
  draw(tab, "Fence", [(300, 580), (420, 580), (420, 700), (300, 700), (300, 580)])
  expect tab.has_text(css("#advice"), "The nest is fenced in")
  expect is_advice_in_the_clear(tab) and tab.bounding_box(paper) == place
}

// These are on both sides of the change of layout. In the wide ones, the paper's size is set by the
// width or by the height, and its controls take one line or two.
const windows = [
  (320, 740), (600, 900), (1087, 800), (1088, 800), (1280, 720), (1366, 657), (1366, 570),
  (1366, 768), (1600, 820), (2560, 1300),
]

test "in any window, the advice is in view and off the paper, and the paper stays where it is" {
  set_time_limit(5m)
  tab = open_blank_sheet()
  tab.click("Castle")
  wait(1s)
  tab.click("Pause")
  expect tab.count(css("#advice p")) == 0
  places = windows.map(((width, height)) => {
    tab.resize(width, height)
    tab.bounding_box(paper)
  })

  // This brings on the longest advice.
  draw(tab, "Fence", [(300, 580), (420, 580), (420, 700), (300, 700), (300, 580)])
  expect tab.has_text(css("#advice"), "The nest is fenced in")
  for index, (width, height) in windows {
    tab.resize(width, height)
    advice = tab.bounding_box(css("#advice p"))
    expect tab.bounding_box(paper) == places[index] and not advice.overlaps(places[index])
    expect advice.y >= 0.0 and not tab.overflows_horizontally(css("html"))

    controls = tab.bounding_box(css(".easel .row"))
    if width >= 1088 { expect controls.y + controls.height <= F64(height) }
  }
}

test "in a wide window, the advice about neglect hides neither flag, and doesn't shift the paper" {
  set_time_limit(5m)
  tab = open_blank_sheet()
  (width, height) = each((1600, 820), (1366, 768))
  tab.resize(width, height)
  draw(tab, "Scent", [(360, 640), (200, 600)])
  draw(tab, "Fence", [(0, 400), (700, 400)])
  for spot in [(300, 20), (340, 175)] { draw(tab, "Cracker", [spot]) }
  place = tab.bounding_box(paper)

  advice = css("#advice p")
  tab.click("5×")
  tab.click("Release the ants")
  wait(1s)
  expect tab.texts(role(:timer)) == ["0:05"] and tab.texts(advice) == []
  expect tab.bounding_box(paper) == place

  wait(8s)
  expect tab.texts(role(:timer)) == ["0:45"] and tab.has_text(advice, "neglecting a cracker")
  expect not tab.bounding_box(advice).overlaps(place) and tab.bounding_box(paper) == place
  expect shows_flag(tab, 321, 41) and shows_flag(tab, 361, 196)
  for target in [advice, paper, "Pause"] {
    box = tab.bounding_box(target)
    expect box.y >= 0.0 and box.y + box.height <= F64(height)
  }
}
