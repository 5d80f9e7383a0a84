import test_tabs { BrowserTab, open_blank_tab }
import ./doodling { paper }

with test_tabs

fn open_blank_sheet_on(has_touch: Bool) -> BrowserTab {
  tab = open_blank_tab()
  if has_touch { tab.add_touch_screen() }
  tab.set_frame_rate(4)
  tab.visit("/")
  tab.click("Draw your own")
  tab
}

test "on a phone, tapping a tool doesn't move the paper" {
  set_time_limit(5m)
  tab = open_blank_sheet_on(true)
  for width in [320, 360, 370, 375, 390, 405, 412, 430] {
    tab.resize(width, 760)
    place = tab.bounding_box(paper)
    for tool in Tool.all {
      tab.tap(tool.label)
      expect tab.bounding_box(paper) == place
    }
  }
}
