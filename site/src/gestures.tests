// Opens the page and works its controls. Lines are in the picture's own coordinates.
import test_tabs { BrowserTab, css, open_tab, wait }

pub const straight_rail = [(200, 100), (800, 100)]
pub const straight_hem = [(200, 600), (800, 600)]
pub const plain_rail = [(300, 200), (700, 200)]
pub const plain_hem = [(300, 600), (700, 600)]
pub const draft_to_the_left = [(700, 500), (400, 500), (100, 500)]

// Right to 600, back and up to 400, and right again.
pub const one_pleat = [
  (200, 620), (500, 620), (570, 620), (600, 600), (570, 580), (500, 580), (430, 580), (400, 560),
  (430, 540), (470, 540), (530, 540), (800, 540),
]

pub fn open_page() -> BrowserTab {
  tab = open_tab("/")
  tab.set_frame_rate(5)
  tab
}

// How many of the screen's pixels go to one of the picture's.
pub fn picture_scale(tab: BrowserTab) -> F64 { tab.bounding_box(css("canvas")).width / 1000.0 }

pub fn move_through(tab: BrowserTab, path: [(Int, Int)]) {
  size = picture_scale(tab)
  for (x, y) in path { tab.point_at(css("canvas"), F64(x) * size, F64(y) * size) }
}

// Draws a line, and leaves the pen down.
pub fn begin_line(tab: BrowserTab, path: [(Int, Int)]) {
  move_through(tab, path[..1])
  tab.pointer_down()
  move_through(tab, path[1..])
}

pub fn draw(tab: BrowserTab, path: [(Int, Int)]) {
  begin_line(tab, path)
  tab.pointer_up()
}

pub fn open_with_hem(hem: [(Int, Int)]) -> BrowserTab {
  tab = open_page()
  tab.click("Blank page")
  draw(tab, straight_rail)
  draw(tab, hem)
  tab
}

// A square of flat cloth in the middle of a blank page.
pub fn make_plain_drawing(tab: BrowserTab) {
  tab.click("Blank page")
  draw(tab, plain_rail)
  draw(tab, plain_hem)
}

// Sets a slider as one step, which ends when the focus leaves it.
pub fn slide_to(tab: BrowserTab, slider: Str, value: Int) {
  tab.type(slider, "{value}")
  tab.focus("Undo")
  wait(200ms)
}
