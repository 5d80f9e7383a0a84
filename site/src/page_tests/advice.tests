// What the advice says, and where it is.
import math { tau }
import test_tabs { BoundingBox, BrowserTab, css, role, wait }
import ../helpers { Counts }
import ./doodling {
  advice, draw, ledger, looks_fenced, open_blank_sheet, paper, paper_places, shows_flag,
  wait_for_frame,
}

with test_tabs

const release = "Fence off anything precious, and then release the ants."
const fenced_in = "The nest is fenced in, so the ants can't reach most of the paper. Erase a gap."
const neglect = "The ants are neglecting a cracker. Draw a line from it to their traffic."

test "a blank sheet talks the doodler through a first drawing" {
  set_time_limit(3m)
  tab = open_blank_sheet()
  expect ledger(tab) == Counts {} and tab.has_text(advice, "Draw anything")
  for tool in ["Scent", "Eraser"] { draw(tab, tool, [(100, 300)]) }
  expect tab.has_text(advice, "Draw anything")
  draw(tab, "Scent", [(360, 640), (360, 500)])
  expect tab.has_text(advice, "drop crumbs")
  draw(tab, "Crumbs", [(360, 520)])
  expect tab.has_text(advice, "release the ants")
  draw(tab, "Fence", [(300, 460), (420, 460), (420, 580), (300, 580), (300, 460)])
  expect tab.has_text(advice, "Every pile is fenced off")

  tab.click("Undo")
  tab.click("Release the ants")
  wait(1s)
  expect tab.count(advice) == 0
  tab.click("5×")
  wait(5s)
  expect tab.has_text(advice, "The crumbs have run out") and ledger(tab).on_ground == 0
}

test "the advice is that the nest is fenced in, until the eraser opens its ring" {
  set_time_limit(5m)
  tab = open_blank_sheet()
  ring = List.filled_by(13, step => {
    angle = tau * F64(step) / 12.0
    (
      360 + (80.0 * angle.cos()).to_int_clamped(-80, 80),
      620 + (80.0 * angle.sin()).to_int_clamped(-80, 80),
    )
  })

  draw(tab, "Fence", ring)
  expect looks_fenced(tab, 100, 300) and not looks_fenced(tab, 360, 580)
  expect tab.texts(advice) == [fenced_in]
  for tool in ["Scent", "Crumbs"] {
    draw(tab, tool, [(100, 100)])
    expect tab.texts(advice) == [fenced_in]
  }

  draw(tab, "Eraser", [(360, 540)])
  expect tab.texts(advice) == [release]
}

// These are on both sides of the change of layout. In the wide ones, the paper's size is set by the
// width or by the height, and its controls take one line or two.
const windows = [
  (320, 740), (340, 800), (360, 740), (600, 900), (844, 1100), (1087, 800), (1088, 800),
  (1280, 720), (1366, 657), (1366, 570), (1366, 768), (2560, 1300), (1600, 820),
]

// Checks the layout in each window, while there's this advice or none.
fn expect_in_place(tab: BrowserTab, places: [BoundingBox], expected: List<Text>) {
  expect tab.texts(advice) == expected
  for index, (width, height) in windows {
    tab.resize(width, height)
    place = tab.bounding_box(paper)
    expect place == places[index] and not tab.overflows_horizontally(css("html"))

    is_wide = width >= 1088
    if is_wide {
      for target in [paper, css(".easel .row"), css(".play")] {
        box = tab.bounding_box(target)
        expect 0.0 <= box.y and box.y + box.height <= F64(height)
      }
    }

    if expected.is_empty() { continue }
    (words, undo) = (tab.bounding_box(advice), tab.bounding_box("Undo"))
    expect 0.0 <= words.y and words.y + words.height <= place.y
    expect is_wide or undo.y + undo.height <= words.y
  }
}

test "in any window, the advice is in view above the paper, and doesn't shift it or hide a flag" {
  set_time_limit(15m)
  ring_round_nest = [(300, 580), (420, 580), (420, 700), (300, 700), (300, 580)]
  tab = open_blank_sheet()
  places = paper_places(tab, windows)

  draw(tab, "Scent", [(360, 640), (100, 100)])
  draw(tab, "Cracker", [(100, 100)])
  expect_in_place(tab, places, [release])
  tab.click("Release the ants")
  wait(1s)
  expect_in_place(tab, places, [])

  // This is the longest advice.
  draw(tab, "Fence", ring_round_nest)
  expect_in_place(tab, places, [fenced_in])

  for control in ["Castle", "Discard"] { tab.click(control) }
  wait(1s)
  tab.click("Pause")
  expect_in_place(tab, places, [])
  draw(tab, "Fence", ring_round_nest)
  expect_in_place(tab, places, [fenced_in])

  // These crackers' flags are near the top of the paper, just under the advice.
  for control in ["Draw your own", "Discard"] { tab.click(control) }
  draw(tab, "Scent", [(360, 640), (200, 600)])
  draw(tab, "Fence", [(0, 400), (700, 400)])
  for spot in [(300, 20), (340, 175)] { draw(tab, "Cracker", [spot]) }
  for control in ["5×", "Release the ants"] { tab.click(control) }
  wait(1s)
  expect tab.texts(role(:timer)) == ["0:05"]
  expect_in_place(tab, places, [])
  wait(8s)
  expect tab.texts(role(:timer)) == ["0:45"]
  expect_in_place(tab, places, [neglect])
  for (width, height) in [(1600, 820), (1366, 768)] {
    tab.resize(width, height)
    wait_for_frame()
    expect shows_flag(tab, 321, 41) and shows_flag(tab, 361, 196)
  }
}
