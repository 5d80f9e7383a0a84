import test_tabs { css, wait }
import ./doodling {
  color_at, draw, ledger, looks_fenced, looks_wet, move_to, open_blank_sheet, open_page, paper,
  wait_for_frame,
}

with test_tabs

test "the page opens on a cat that the ants have already traced" {
  set_time_limit(3m)
  tab = open_page()
  expect color_at(tab, 180, 560).b < 180
  expect color_at(tab, 680, 40).b == 222
}

test "scent glistens where it's drawn, and then dries invisible" {
  set_time_limit(3m)
  tab = open_page()
  draw(tab, "Scent", [(560, 82), (680, 82)])
  move_to(tab, 680, 200)
  wait_for_frame()
  expect looks_wet(tab, 620, 82) and not looks_wet(tab, 680, 150)
  wait(8s)
  expect not looks_wet(tab, 620, 82)
}

test "each pinch is counted, and the ledger adds up as the ants work" {
  set_time_limit(3m)
  tab = open_page()
  expect ledger(tab).dropped == 6 * 250
  draw(tab, "Crumbs", [(230, 640), (240, 640), (430, 640)])
  for _ in 0..5 {
    in_nest_before = ledger(tab).in_nest
    wait(1s)
    now = ledger(tab)
    expect now.dropped == 8 * 250 and now.add_up()
    expect now.on_ground > 1000 and 0 < now.in_jaws <= 700 and now.in_nest > in_nest_before
  }
}

test "a ring that's nearly closed shelters what's inside, until the eraser opens it" {
  set_time_limit(3m)
  tab = open_page()
  draw(tab, "Fence", [(560, 40), (680, 40), (680, 160), (560, 160), (560, 65)])
  expect looks_fenced(tab, 620, 100) and not looks_fenced(tab, 620, 200)
  draw(tab, "Eraser", [(620, 160)])
  expect looks_fenced(tab, 622, 40) and not looks_fenced(tab, 620, 100)
}

test "a fence that's dragged slowly off the paper reaches its edge" {
  set_time_limit(3m)
  tab = open_blank_sheet()
  draw(tab, "Fence", [(1, 300), (717, 300), (719, 300), (740, 300)])
  expect looks_fenced(tab, 300, 150) and not looks_fenced(tab, 300, 450)
}

test "a ring stops sheltering while the eraser is still held down" {
  set_time_limit(3m)
  tab = open_blank_sheet()
  draw(tab, "Fence", [(200, 200), (400, 200), (400, 400), (200, 400), (200, 200)])
  expect looks_fenced(tab, 300, 300)
  tab.click("Eraser")
  move_to(tab, 200, 300)
  tab.pointer_down()
  wait_for_frame()
  expect not looks_fenced(tab, 300, 300)
}

test "a ring stands when it's drawn across, even if the eraser is picked up during the drag" {
  set_time_limit(3m)
  tab = open_blank_sheet()
  draw(tab, "Fence", [(200, 200), (400, 200), (400, 400), (200, 400), (200, 200)])
  for tool in ["Scent", "Crumbs"] {
    tab.click(tool)
    move_to(tab, 130, 300)
    tab.pointer_down()
    tab.press_in(tool, "e")
    move_to(tab, 200, 300)
    tab.pointer_up()
    wait_for_frame()
    expect tab.is_visible(css(".eraser")) and looks_fenced(tab, 350, 250)
  }
}

test "a second finger is ignored, and an interrupted touch doesn't block the next" {
  set_time_limit(3m)
  tab = open_page()
  tab.click("Crumbs")
  tab.finger_down(paper, 50.0, 50.0)
  tab.finger_down(paper, 300.0, 50.0, finger: 2)
  tab.finger_move(paper, 500.0, 50.0, finger: 2)
  expect ledger(tab).dropped == 7 * 250
  tab.cancel_touch()
  tab.tap(paper)
  expect ledger(tab).dropped == 8 * 250
}

test "the page fits its window, and choosing a tool doesn't move the paper" {
  set_time_limit(3m)
  tab = open_page()
  tab.click("Pause")
  for width in [340, 390, 820, 1100, 1600] {
    tab.resize(width, 800)
    expect not tab.overflows_horizontally(css("html"))
    place = tab.bounding_box(paper)
    for tool in ["Crumbs", "Cracker", "Fence", "Eraser", "Nest", "Scent"] {
      tab.click(tool)
      expect tab.bounding_box(paper) == place
    }
  }
}

test "crumbs and ants are drawn where they are" {
  set_time_limit(3m)
  tab = open_blank_sheet()
  draw(tab, "Crumbs", [(100, 300)])
  draw(tab, "Scent", [(362, 640), (362, 400)])
  across_pile = List.filled_by(12, step => color_at(tab, 88 + 2 * step, 300))
  expect across_pile.any(color => color.r > 200 and color.b < 120)

  heights = List.filled_by(12, step => 480 + 8 * step)
  expect heights.all(y => color_at(tab, 362, y).r > 100)
  tab.click("Release the ants")
  wait(6s)
  expect heights.count(y => color_at(tab, 362, y).r < 100) >= 4
}

test "no run of random steps breaks the page" {
  set_time_limit(5m)
  open_page().run_random_steps(30)
}
