import test_tabs { BrowserTab, css, wait }
import ./page_tests/doodling { draw, open_blank_sheet, paper }

with test_tabs

// Whether the advice lies wholly between Undo and the paper, and within the window's width.
fn is_advice_in_the_clear(tab: BrowserTab) -> Bool {
  (advice, undo) = (tab.bounding_box(css("#advice p")), tab.bounding_box("Undo"))
  undo.y + undo.height <= advice.y
    and advice.y + advice.height <= tab.bounding_box(paper).y
    and not tab.overflows_horizontally(css("html"))
}

test "on a phone, the advice covers none of the paper, and doesn't shift it" {
  set_time_limit(5m)
  tab = open_blank_sheet()
  (width, height) = each((320, 740), (360, 740), (844, 1100))
  tab.resize(width, height)
  place = tab.bounding_box(paper)
  draw(tab, "Scent", [(360, 640), (100, 100)])
  draw(tab, "Cracker", [(100, 100)])
  expect tab.texts(css("#advice p")) == ["Fence off anything precious, and then release the ants."]
  expect is_advice_in_the_clear(tab) and tab.bounding_box(paper) == place

  tab.click("Release the ants")
  wait(1s)
  expect tab.count(css("#advice p")) == 0 and tab.bounding_box(paper) == place

  // This brings on the longest advice.
  draw(tab, "Fence", [(300, 580), (420, 580), (420, 700), (300, 700), (300, 580)])
  expect tab.has_text(css("#advice"), "The nest is fenced in")
  expect is_advice_in_the_clear(tab) and tab.bounding_box(paper) == place
}

// These are on both sides of the change of layout. In the wide ones, the paper's size is set by the
// width or by the height, and its controls take one line or two.
const windows = [
  (320, 740), (600, 900), (1087, 800), (1088, 800), (1280, 720), (1366, 657), (1366, 570),
  (1366, 768), (1600, 820), (2560, 1300),
]

test "in any window, the advice is in view and off the paper, and the paper stays where it is" {
  set_time_limit(5m)
  tab = open_blank_sheet()
  tab.click("Castle")
  wait(1s)
  tab.click("Pause")
  expect tab.count(css("#advice p")) == 0
  places = windows.map(((width, height)) => {
    tab.resize(width, height)
    tab.bounding_box(paper)
  })

  // This brings on the longest advice.
  draw(tab, "Fence", [(300, 580), (420, 580), (420, 700), (300, 700), (300, 580)])
  expect tab.has_text(css("#advice"), "The nest is fenced in")
  for index, (width, height) in windows {
    tab.resize(width, height)
    advice = tab.bounding_box(css("#advice p"))
    expect tab.bounding_box(paper) == places[index] and not advice.overlaps(places[index])
    expect advice.y >= 0.0 and not tab.overflows_horizontally(css("html"))

    controls = tab.bounding_box(css(".easel .row"))
    if width >= 1088 { expect controls.y + controls.height <= F64(height) }
  }
}
