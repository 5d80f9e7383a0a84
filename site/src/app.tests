import test_tabs { css, open_tab }

with test_tabs

test "the page opens on a cat that the ants have already traced" {
  tab = open_tab("/")
  scale = tab.bounding_box(css("#paper")).width / 720.0
  expect tab.color_at(css("#paper"), 180.0 * scale, 560.0 * scale).b < 180
  expect tab.color_at(css("#paper"), 680.0 * scale, 40.0 * scale).b == 222
}
