// Steps for page tests. Positions are in the paper's own pixels, whatever its size on the screen.
import test_tabs { BrowserTab, TestColor, css, open_blank_tab, wait }
import ./helpers { Counts }

pub const paper = css("#paper")

// The cat's, when the page opens on it.
pub const opening_counts = Counts { on_ground: 1305, in_jaws: 177, in_nest: 18, dropped: 1500 }

// Few frames keep a long wait quick, and the colony's pace doesn't depend on them.
pub fn open_page() -> BrowserTab {
  tab = open_blank_tab()
  tab.set_frame_rate(4)
  tab.visit("/")
  tab
}

fn scale(tab: BrowserTab) -> F64 { tab.bounding_box(paper).width / 720.0 }

pub fn move_to(tab: BrowserTab, x: Int, y: Int) {
  tab.point_at(paper, F64(x) * scale(tab), F64(y) * scale(tab))
}

pub fn draw(tab: BrowserTab, tool: Str, points: [(Int, Int)]) {
  tab.click(tool)
  for index, (x, y) in points {
    move_to(tab, x, y)
    if index == 0 { tab.pointer_down() }
  }

  tab.pointer_up()
  wait_for_frame()
}

pub fn wait_for_frame() { wait(250ms) }

pub fn color_at(tab: BrowserTab, x: Int, y: Int) -> TestColor {
  tab.color_at(paper, F64(x) * scale(tab), F64(y) * scale(tab))
}

// By daylight, only wet scent is blue, and only a fence and what it shelters are green.
pub fn looks_wet(tab: BrowserTab, x: Int, y: Int) -> Bool {
  color = color_at(tab, x, y)
  color.b > color.g
}

pub fn looks_fenced(tab: BrowserTab, x: Int, y: Int) -> Bool {
  color = color_at(tab, x, y)
  color.g > max(color.r, color.b)
}

pub fn ledger(tab: BrowserTab) -> Counts {
  figures = tab.texts(css("#ledger dd")).map(text => text.replace(",", "").to_int())
  [some(on_ground), some(in_jaws), some(in_nest), some(dropped)] = figures else {
    panic("the ledger should have four counts")
  }

  Counts { on_ground, in_jaws, in_nest, dropped }
}

pub fn open_blank_sheet() -> BrowserTab {
  tab = open_page()
  tab.click("Draw your own")
  tab
}

pub fn hold(tab: BrowserTab, key: Str, repeats: Int) {
  tab.key_down(key)
  for _ in 0..repeats {
    wait_for_frame()
    tab.key_repeat(key)
  }

  tab.key_up(key)
}
