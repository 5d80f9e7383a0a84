// Steps for page tests. Positions are in the paper's own pixels, whatever its size on the screen.
import test_tabs { BoundingBox, BrowserTab, TestColor, css, open_blank_tab, role, wait }
import ../helpers { Counts }

pub const paper = css("#paper")
pub const advice = css("#advice p")
pub const captions = css("#portraits b")
pub const open_other = "Open another of your drawings"

// The cat's, when the page opens on it.
pub const opening_counts = Counts { on_ground: 1305, in_jaws: 177, in_nest: 18, dropped: 1500 }

// In this window, the screen has one pixel for each of the paper's.
pub const full_size = (1600, 844)

// Few frames keep a long wait quick, and the colony's pace doesn't depend on them.
pub fn open_page(
  stored: Text? = none,
  has_touch: Bool = false,
  wants_less_motion: Bool = false,
) -> BrowserTab {
  tab = open_blank_tab()
  tab.set_frame_rate(4)
  if stored is some(text) { tab.store(:local, "sketch", text) }
  if has_touch { tab.add_touch_screen() }
  if wants_less_motion { tab.set_reduced_motion(true) }
  tab.visit("/")
  tab
}

pub fn open_blank_sheet(window: (Int, Int)? = none, has_touch: Bool = false) -> BrowserTab {
  tab = open_page(has_touch: has_touch)
  tab.click("Draw your own")
  if window is some((width, height)) { tab.resize(width, height) }

  tab
}

// Where the paper is on the screen, in each of these windows.
pub fn paper_places(tab: BrowserTab, windows: [(Int, Int)]) -> List<BoundingBox> {
  windows.map(((width, height)) => {
    tab.resize(width, height)
    tab.bounding_box(paper)
  })
}

// A portrait goes by its label, and the strip's frames are counted from the original, which is 0.
pub type Picture = paper | portrait(label: Text) | strip(frame: Int)

// The canvas that has the picture, and how far across and down it the place is on the screen.
fn locate(tab: BrowserTab, picture: Picture, x: Int, y: Int) -> (Text, F64, F64) {
  canvas: Text = match picture {
    :paper => paper
    :portrait(label) => role(:img, label)
    :strip(_) => css("#strip")
  }

  height = tab.bounding_box(canvas).height
  (left, top, side) = if picture is :strip(frame) {
    // The saved strip is 662 pixels tall, and its frames are 420 square, with gaps of 28.
    zoom = height / 662.0
    (F64(28 + frame * (420 + 28)) * zoom, 130.0 * zoom, 420.0 * zoom)
  } else {
    (0.0, 0.0, height)
  }

  scale = side / 720.0
  (canvas, left + F64(x) * scale, top + F64(y) * scale)
}

pub fn move_to(tab: BrowserTab, x: Int, y: Int) {
  (canvas, left, top) = locate(tab, :paper, x, y)
  tab.point_at(canvas, left, top)
}

pub fn color_at(tab: BrowserTab, x: Int, y: Int, picture: Picture = :paper) -> TestColor {
  (canvas, left, top) = locate(tab, picture, x, y)
  tab.color_at(canvas, left, top)
}

pub fn draw(tab: BrowserTab, tool: Str, points: [(Int, Int)]) {
  tab.click(tool)
  for index, (x, y) in points {
    move_to(tab, x, y)
    if index == 0 { tab.pointer_down() }
  }

  tab.pointer_up()
  wait_for_frame()
}

// The paper comes just before the play button.
pub fn tab_to_paper(tab: BrowserTab) { tab.press_in("Release the ants", "shift+tab") }

pub fn wait_for_frame() { wait(250ms) }

// By daylight, only wet scent is blue, and only a fence and what it shelters are green.
pub fn looks_wet(tab: BrowserTab, x: Int, y: Int) -> Bool {
  color = color_at(tab, x, y)
  color.b > color.g
}

pub fn looks_fenced(tab: BrowserTab, x: Int, y: Int) -> Bool {
  color = color_at(tab, x, y)
  color.g > max(color.r, color.b)
}

pub fn ledger(tab: BrowserTab) -> Counts {
  figures = tab.texts(css("#ledger dd")).map(text => text.replace(",", "").to_int())
  [some(on_ground), some(in_jaws), some(in_nest), some(dropped)] = figures else {
    panic("the ledger should have four counts")
  }

  Counts { on_ground, in_jaws, in_nest, dropped }
}

pub fn hold(tab: BrowserTab, key: Str, repeats: Int) {
  tab.key_down(key)
  for _ in 0..repeats {
    wait_for_frame()
    tab.key_repeat(key)
  }

  tab.key_up(key)
}

// Only a neglected cracker's flag has a white mark between two red sides.
pub fn shows_flag(tab: BrowserTab, x: Int, y: Int) -> Bool {
  color_at(tab, x, y - 3).g > 230 and [x - 7, x + 7].all(side => color_at(tab, side, y - 3).g == 50)
}
