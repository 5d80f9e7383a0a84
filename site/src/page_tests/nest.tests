// The Nest tool.
import test_tabs { BrowserTab, wait }
import ../helpers { Counts }
import ./doodling {
  Picture, color_at, draw, full_size, ledger, looks_fenced, open_blank_sheet, tab_to_paper,
  wait_for_frame,
}

with test_tabs

const no_room = "The nest needs more room than that."
const fenced_off = "The nest can't cross a fence. Erase a gap first."

// Only the nest's hole is this dark all across.
fn shows_nest(tab: BrowserTab, x: Int, y: Int) -> Bool {
  wait_for_frame()
  [x - 7, x, x + 7].all(across => color_at(tab, across, y).r < 45)
}

fn is_bare(tab: BrowserTab, x: Int, y: Int) -> Bool {
  [x - 20, x, x + 20].all(across => color_at(tab, across, y).b == 222)
}

test "a press moves the nest, and Undo, Redo and a reload treat that as a mark" {
  set_time_limit(3m)
  tab = open_blank_sheet(window: full_size)
  draw(tab, "Nest", [(200, 300)])
  expect tab.is_visible("Move the nest. The ants do best when it's on one of your lines.")
  expect shows_nest(tab, 200, 300) and is_bare(tab, 360, 640)
  tab.click("Undo")
  expect shows_nest(tab, 360, 640) and is_bare(tab, 200, 300)
  tab.click("Redo")
  expect shows_nest(tab, 200, 300) and is_bare(tab, 360, 640)

  tab.reload()
  expect shows_nest(tab, 200, 300) and is_bare(tab, 200, 345)
  tab.click("Release the ants")
  wait(3s)
  expect not is_bare(tab, 200, 345) and is_bare(tab, 360, 640)
}

test "a press near the edge is refused and isn't a mark, and a drag does no more than its press" {
  set_time_limit(3m)
  tab = open_blank_sheet(window: full_size)
  draw(tab, "Nest", [each((29, 300), (300, 691)), (300, 300)])
  expect tab.is_visible(no_room) and tab.is_disabled("Undo") and shows_nest(tab, 360, 640)

  for (x, y) in [(30, 300), (300, 690)] {
    draw(tab, "Nest", [(x, y)])
    expect shows_nest(tab, x, y)
  }

  draw(tab, "Nest", [(200, 200), (350, 200), (500, 200)])
  expect shows_nest(tab, 200, 200) and is_bare(tab, 500, 200)
  tab.click("Undo")
  expect shows_nest(tab, 300, 690) and is_bare(tab, 200, 200)
}

test "the nest isn't moved into a ring until a gap is erased" {
  set_time_limit(3m)
  tab = open_blank_sheet(window: full_size)
  draw(tab, "Fence", [(200, 200), (400, 200), (400, 400), (200, 400), (200, 200)])
  saved = tab.stored(:local, "sketch")
  draw(tab, "Nest", [(300, 300)])
  expect tab.is_visible(fenced_off) and tab.stored(:local, "sketch") == saved
  expect shows_nest(tab, 360, 640) and looks_fenced(tab, 300, 300)

  draw(tab, "Eraser", [(300, 200)])
  draw(tab, "Nest", [(300, 300)])
  expect shows_nest(tab, 300, 300)
}

test "the nib moves the nest and keeps the focus, and goes wherever else the nest is put" {
  set_time_limit(3m)
  tab = open_blank_sheet(window: full_size)
  tab_to_paper(tab)
  for key in ["n", "up", "up", "up", "up", "space", "left", "left", "left", "space"] {
    tab.press(key)
  }

  expect shows_nest(tab, 360, 576) and tab.is_focused("Draw with the keyboard")
  for key in ["space", "space"] { tab.press(key) }
  expect shows_nest(tab, 312, 576)

  draw(tab, "Nest", [(200, 200)])
  tab_to_paper(tab)
  for key in ["right", "right", "right", "space", "space"] { tab.press(key) }
  expect shows_nest(tab, 248, 200) and ledger(tab) == Counts {}
}

// Which of the nest's two places has a mound. The color is taken from just beside the line.
fn nests_in(tab: BrowserTab, picture: Picture) -> List<Int> {
  [640, 500].filter(y => color_at(tab, 375, y, picture).b < 180)
}

test "a portrait keeps the nest of its moment, and the original and Rewind have the present one" {
  set_time_limit(5m)
  tab = open_blank_sheet(window: full_size)
  draw(tab, "Scent", [(360, 640), (360, 340)])
  draw(tab, "Cracker", [(360, 340)])
  tab.click("5×")
  tab.click("Release the ants")
  wait(2s)
  tab.click("Take portrait")
  draw(tab, "Nest", [(360, 500)])
  tab.click("Pause")

  expect nests_in(tab, :portrait("The drawing at 0:10")) == [640]
  expect nests_in(tab, :portrait("The original drawing")) == [500]

  tab.click("Save strip")
  expect nests_in(tab, :strip(1)) == [640] and nests_in(tab, :strip(0)) == [500]
  tab.click("Cancel")

  tab.click("Rewind")
  tab.click("Discard")
  expect shows_nest(tab, 360, 500) and not shows_nest(tab, 360, 640)
  expect ledger(tab) == Counts {}
}
