// Where things are in windows of any size, and that the paper stays still.
import test_tabs { BrowserTab, css, wait }
import ../sketch { Tool }
import ../words { explain_tool }
import ./doodling { draw, open_blank_sheet, open_page, paper, paper_places }

with test_tabs

test "the six tools fit in one row or two, with their labels" {
  set_time_limit(3m)
  tab = open_blank_sheet()
  for (width, rows) in [(320, 2), (352, 1), (390, 1), (1100, 2)] {
    tab.resize(width, 800)
    expect not tab.overflows_horizontally(css("html"))
    expect not tab.overflows_horizontally(css(".tools"))
    tools = ["Scent", "Crumbs", "Cracker", "Fence", "Eraser", "Nest"]
    for index, tool in tools {
      first_in_row = tools[index - index % (6 / rows)]
      expect tab.bounding_box(tool).y == tab.bounding_box(first_in_row).y
      expect not tab.overflows_horizontally(tool)
    }
  }
}

test "the help opens at its top on a phone" {
  set_time_limit(3m)
  tab = open_blank_sheet(window: (360, 640))
  tab.click("How it works")
  wait(1s)
  expect tab.bounding_box(css("dialog h2")).y > tab.bounding_box(css("dialog")).y
}

// The toolbox stops growing at about 700, and moves beside the paper at 1088.
const widths = List.filled_by(20, step => 320 + 20 * step) + [1087, 1088, 1600]
const phone_widths = [370, 375, 390, 405, 412, 430]

const windows = (widths + phone_widths).map(width => (width, 760))
  + [340, 390, 820, 1100, 1600].map(width => (width, 800))

// Only this tool is explained, and all of its words are between the tools and Undo.
fn expect_explained(tab: BrowserTab, tool: Tool, width: Int) {
  expect tab.texts(css(".toolbox p")) == [explain_tool(tool)]
  words = tab.bounding_box(css("p", text: explain_tool(tool)))
  (above, below) = (tab.bounding_box("Nest"), tab.bounding_box("Undo"))
  expect above.y + above.height <= words.y and words.y + words.height <= below.y
  expect 0.0 <= words.x and words.x + words.width <= F64(width)
}

table Setup               | has_touch: Bool | taps: Bool | is_blank: Bool {
  mouse                   | false           | false      | true
  mouse_on_the_cat        | false           | false      | false
  mouse_on_a_touch_screen | true            | false      | true
  finger                  | true            | true       | true
}

test "in any window, the page fits, and choosing a tool explains it without moving the paper" {
  set_time_limit(15m)
  setup = Setup.all[each(0..Setup.all.size)]
  tab = open_page(has_touch: setup.has_touch)
  tab.click(if setup.is_blank { "Draw your own" } else { "Pause" })
  for (width, height) in windows {
    tab.resize(width, height)
    expect not tab.overflows_horizontally(css("html"))
    place = tab.bounding_box(paper)
    for tool in Tool.all.reversed() {
      if setup.taps { tab.tap(tool.label) } else { tab.click(tool.label) }
      expect tab.bounding_box(paper) == place
      expect_explained(tab, tool, width)
    }
  }
}

test "the hint beside Undo doesn't move the paper" {
  set_time_limit(5m)
  tab = open_blank_sheet(has_touch: each(true, false))
  places = paper_places(tab, windows)
  draw(tab, "Crumbs", [(100, 100)])
  for control in ["Release the ants", "Nest"] { tab.click(control) }
  expect tab.is_visible("Rewind to undo a mark.")
  for index, (width, height) in windows {
    tab.resize(width, height)
    expect tab.bounding_box(paper) == places[index]
    expect_explained(tab, :nest, width)
  }
}
