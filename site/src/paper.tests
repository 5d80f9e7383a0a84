import test_tabs { BrowserTab, css, wait }
import ./doodling {
  draw, full_size, ledger, looks_wet, move_to, open_blank_sheet, paper, tab_to_paper,
  wait_for_frame,
}
import ./helpers { all_on_ground }
import ./sketch { Tool }

with test_tabs

test "crumbs can be dropped with only a keyboard" {
  set_time_limit(3m)
  tab = open_blank_sheet()
  tab_to_paper(tab)
  for key in ["c", "space", "space"] { tab.press(key) }
  expect ledger(tab) == all_on_ground(250)
}

test "each tool makes the same mark from the keyboard as it does from the pointer" {
  set_time_limit(5m)
  tab = open_blank_sheet(window: full_size)
  for tool in Tool.all {
    before = tab.stored(:local, "sketch")
    tab.click(tool.label)
    tab_to_paper(tab)
    for key in ["space", "up", "left", "down", "right", "enter"] { tab.press(key) }
    by_keyboard = tab.stored(:local, "sketch")
    expect by_keyboard != before

    tab.click("Undo")
    draw(tab, tool.label, [(360, 640), (360, 624), (344, 624), (344, 640), (360, 640)])
    expect tab.stored(:local, "sketch") == by_keyboard
  }
}

test "the nib lifts when it loses the focus, and gives way to the pointer" {
  set_time_limit(3m)
  tab = open_blank_sheet()
  tab_to_paper(tab)
  for key in ["up", "up", "up", "space", "up", "shift+up", "tab", "shift+tab", "up", "up"] {
    tab.press(key)
  }

  wait_for_frame()
  expect looks_wet(tab, 360, 572) and not looks_wet(tab, 360, 560)

  tab.press("c")
  tab.key_down("enter")
  for _ in 0..2 { tab.key_repeat("enter") }
  tab.key_up("enter")
  move_to(tab, 100, 100)
  tab.pointer_down()
  tab.pointer_up()
  expect ledger(tab).dropped == 500
  tab.click("Undo")
  expect ledger(tab).dropped == 250
}

test "a nib at the edge doesn't shift the paper, and its unfinished mark isn't lost unasked" {
  set_time_limit(3m)
  tab = open_blank_sheet()
  place = tab.bounding_box(paper)
  tab_to_paper(tab)
  for _ in 0..6 { tab.press("down") }
  tab_to_paper(tab)
  expect tab.bounding_box(paper) == place

  tab.press("space")
  tab.reload()
  expect tab.browser_messages() == ["Leave site?"]
}

// Whether the advice lies wholly between Undo and the paper, and within the window's width.
fn is_advice_in_the_clear(tab: BrowserTab) -> Bool {
  (advice, undo) = (tab.bounding_box(css("#advice p")), tab.bounding_box("Undo"))
  undo.y + undo.height <= advice.y
    and advice.y + advice.height <= tab.bounding_box(paper).y
    and not tab.overflows_horizontally(css("html"))
}

test "on a phone, the advice covers none of the paper, and doesn't shift it" {
  set_time_limit(5m)
  tab = open_blank_sheet()
  (width, height) = each((320, 740), (360, 740), (844, 1100))
  tab.resize(width, height)
  place = tab.bounding_box(paper)
  draw(tab, "Scent", [(360, 640), (100, 100)])
  draw(tab, "Cracker", [(100, 100)])
  expect tab.texts(css("#advice p")) == ["Fence off anything precious, and then release the ants."]
  expect is_advice_in_the_clear(tab) and tab.bounding_box(paper) == place

  tab.click("Release the ants")
  wait(1s)
  expect tab.count(css("#advice p")) == 0 and tab.bounding_box(paper) == place

  // This brings on the longest advice.
  draw(tab, "Fence", [(300, 580), (420, 580), (420, 700), (300, 700), (300, 580)])
  expect tab.has_text(css("#advice"), "The nest is fenced in")
  expect is_advice_in_the_clear(tab) and tab.bounding_box(paper) == place
}

// These are on both sides of the change of layout. In the wide ones, the paper's size is set by the
// width or by the height, and its controls take one line or two.
const windows = [
  (320, 740), (600, 900), (1087, 800), (1088, 800), (1280, 720), (1366, 657), (1366, 570),
  (1366, 768), (1600, 820), (2560, 1300),
]

test "in any window, the advice is in view and off the paper, and the paper stays where it is" {
  set_time_limit(5m)
  tab = open_blank_sheet()
  tab.click("Castle")
  wait(1s)
  tab.click("Pause")
  expect tab.count(css("#advice p")) == 0
  places = windows.map(((width, height)) => {
    tab.resize(width, height)
    tab.bounding_box(paper)
  })

  // This brings on the longest advice.
  draw(tab, "Fence", [(300, 580), (420, 580), (420, 700), (300, 700), (300, 580)])
  expect tab.has_text(css("#advice"), "The nest is fenced in")
  for index, (width, height) in windows {
    tab.resize(width, height)
    advice = tab.bounding_box(css("#advice p"))
    expect tab.bounding_box(paper) == places[index] and not advice.overlaps(places[index])
    expect advice.y >= 0.0 and not tab.overflows_horizontally(css("html"))

    controls = tab.bounding_box(css(".easel .row"))
    if width >= 1088 { expect controls.y + controls.height <= F64(height) }
  }
}
