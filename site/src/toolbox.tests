import test_tabs { BoundingBox, BrowserTab, css }
import ./page_tests/doodling { draw, open_blank_sheet, paper }

with test_tabs

test "on a phone, tapping a tool doesn't move the paper" {
  set_time_limit(5m)
  tab = open_blank_sheet(has_touch: true)
  for width in [320, 360, 370, 375, 390, 405, 412, 430] {
    tab.resize(width, 760)
    place = tab.bounding_box(paper)
    for tool in Tool.all {
      tab.tap(tool.label)
      expect tab.bounding_box(paper) == place
    }
  }
}

// The paper's place at each width, once it's been checked that the tool's explanation is all there.
fn paper_at_each(tab: BrowserTab, widths: [Int], tool: Tool) -> List<BoundingBox> {
  explanation = css("p", text: explain_tool(tool))
  widths.map(width => {
    tab.resize(width, 760)
    (words, above, below) =
      (tab.bounding_box(explanation), tab.bounding_box("Nest"), tab.bounding_box("Undo"))
    expect above.y + above.height <= words.y and words.y + words.height <= below.y
    expect 0.0 <= words.x and words.x + words.width <= F64(width)
    tab.bounding_box(paper)
  })
}

test "by touch or mouse, at any width, each tool is explained whole and the paper stays still" {
  set_time_limit(10m)
  tab = open_blank_sheet(has_touch: each(true, false))

  // The toolbox stops growing at about 700, and moves beside the paper at 1088.
  widths = List.filled_by(20, step => 320 + 20 * step) + [1087, 1088, 1600]
  places = paper_at_each(tab, widths, :scent)
  for tool in Tool.all[1..] {
    tab.click(tool.label)
    expect tab.texts(css(".toolbox p")) == [explain_tool(tool)]
    expect paper_at_each(tab, widths, tool) == places
  }

  // Nor does the hint beside Undo move it.
  draw(tab, "Crumbs", [(100, 100)])
  tab.click("Release the ants")
  expect tab.is_visible("Rewind to undo a mark.")
  tab.click("Nest")
  expect paper_at_each(tab, widths, :nest) == places
}
