import test_tabs { css }
import ./page_tests/doodling {
  color_at, draw, looks_fenced, move_to, open_blank_sheet, open_page, paper, wait_for_frame,
}

with test_tabs

test "the page opens on a cat that the ants have already traced" {
  set_time_limit(3m)
  tab = open_page()
  expect color_at(tab, 180, 560).b < 180
  expect color_at(tab, 680, 40).b == 222
}

test "a ring that's nearly closed shelters what's inside, until the eraser opens it" {
  set_time_limit(3m)
  tab = open_page()
  draw(tab, "Fence", [(560, 40), (680, 40), (680, 160), (560, 160), (560, 65)])
  expect looks_fenced(tab, 620, 100) and not looks_fenced(tab, 620, 200)
  draw(tab, "Eraser", [(620, 160)])
  expect looks_fenced(tab, 622, 40) and not looks_fenced(tab, 620, 100)
}

test "a fence that's dragged slowly off the paper reaches its edge" {
  set_time_limit(3m)
  tab = open_blank_sheet()
  draw(tab, "Fence", [(1, 300), (717, 300), (719, 300), (740, 300)])
  expect looks_fenced(tab, 300, 150) and not looks_fenced(tab, 300, 450)
}

test "a ring stops sheltering while the eraser is still held down" {
  set_time_limit(3m)
  tab = open_blank_sheet()
  draw(tab, "Fence", [(200, 200), (400, 200), (400, 400), (200, 400), (200, 200)])
  expect looks_fenced(tab, 300, 300)
  tab.click("Eraser")
  move_to(tab, 200, 300)
  tab.pointer_down()
  wait_for_frame()
  expect not looks_fenced(tab, 300, 300)
}

test "a ring stands when it's drawn across, even if the eraser is picked up during the drag" {
  set_time_limit(3m)
  tab = open_blank_sheet()
  draw(tab, "Fence", [(200, 200), (400, 200), (400, 400), (200, 400), (200, 200)])
  for tool in ["Scent", "Crumbs"] {
    tab.click(tool)
    move_to(tab, 130, 300)
    tab.pointer_down()
    tab.press_in(tool, "e")
    move_to(tab, 200, 300)
    tab.pointer_up()
    wait_for_frame()
    expect tab.is_visible(css(".eraser")) and looks_fenced(tab, 350, 250)
  }
}

test "the page fits its window, and choosing a tool doesn't move the paper" {
  set_time_limit(3m)
  tab = open_page()
  tab.click("Pause")
  for width in [340, 390, 820, 1100, 1600] {
    tab.resize(width, 800)
    expect not tab.overflows_horizontally(css("html"))
    place = tab.bounding_box(paper)
    for tool in ["Crumbs", "Cracker", "Fence", "Eraser", "Nest", "Scent"] {
      tab.click(tool)
      expect tab.bounding_box(paper) == place
    }
  }
}

test "no run of random steps breaks the page" {
  set_time_limit(5m)
  open_page().run_random_steps(30)
}
