// Where things are in windows of any size, and that the paper stays still.
import test_tabs { BoundingBox, BrowserTab, css, wait }
import ../sketch { Tool }
import ../words { explain_tool }
import ./doodling { draw, open_blank_sheet, open_page, paper }

with test_tabs

test "the six tools fit in one row or two, with their labels" {
  set_time_limit(3m)
  tab = open_blank_sheet()
  for (width, rows) in [(320, 2), (352, 1), (390, 1), (1100, 2)] {
    tab.resize(width, 800)
    expect not tab.overflows_horizontally(css("html"))
    expect not tab.overflows_horizontally(css(".tools"))
    tools = ["Scent", "Crumbs", "Cracker", "Fence", "Eraser", "Nest"]
    for index, tool in tools {
      first_in_row = tools[index - index % (6 / rows)]
      expect tab.bounding_box(tool).y == tab.bounding_box(first_in_row).y
      expect not tab.overflows_horizontally(tool)
    }
  }
}

test "the help opens at its top on a phone" {
  set_time_limit(3m)
  tab = open_blank_sheet(window: (360, 640))
  tab.click("How it works")
  wait(1s)
  expect tab.bounding_box(css("dialog h2")).y > tab.bounding_box(css("dialog")).y
}

test "the page fits its window, and choosing a tool doesn't move the paper" {
  set_time_limit(3m)
  tab = open_page()
  tab.click("Pause")
  for width in [340, 390, 820, 1100, 1600] {
    tab.resize(width, 800)
    expect not tab.overflows_horizontally(css("html"))
    place = tab.bounding_box(paper)
    for tool in ["Crumbs", "Cracker", "Fence", "Eraser", "Nest", "Scent"] {
      tab.click(tool)
      expect tab.bounding_box(paper) == place
    }
  }
}

test "on a phone, tapping a tool doesn't move the paper" {
  set_time_limit(5m)
  tab = open_blank_sheet(has_touch: true)
  for width in [320, 360, 370, 375, 390, 405, 412, 430] {
    tab.resize(width, 760)
    place = tab.bounding_box(paper)
    for tool in Tool.all {
      tab.tap(tool.label)
      expect tab.bounding_box(paper) == place
    }
  }
}

// The paper's place at each width, once it's been checked that the tool's explanation is all there.
fn paper_at_each(tab: BrowserTab, widths: [Int], tool: Tool) -> List<BoundingBox> {
  explanation = css("p", text: explain_tool(tool))
  widths.map(width => {
    tab.resize(width, 760)
    (words, above, below) =
      (tab.bounding_box(explanation), tab.bounding_box("Nest"), tab.bounding_box("Undo"))
    expect above.y + above.height <= words.y and words.y + words.height <= below.y
    expect 0.0 <= words.x and words.x + words.width <= F64(width)
    tab.bounding_box(paper)
  })
}

test "by touch or mouse, at any width, each tool is explained whole and the paper stays still" {
  set_time_limit(10m)
  tab = open_blank_sheet(has_touch: each(true, false))

  // The toolbox stops growing at about 700, and moves beside the paper at 1088.
  widths = List.filled_by(20, step => 320 + 20 * step) + [1087, 1088, 1600]
  places = paper_at_each(tab, widths, :scent)
  for tool in Tool.all[1..] {
    tab.click(tool.label)
    expect tab.texts(css(".toolbox p")) == [explain_tool(tool)]
    expect paper_at_each(tab, widths, tool) == places
  }

  // Nor does the hint beside Undo move it.
  draw(tab, "Crumbs", [(100, 100)])
  tab.click("Release the ants")
  expect tab.is_visible("Rewind to undo a mark.")
  tab.click("Nest")
  expect paper_at_each(tab, widths, :nest) == places
}
