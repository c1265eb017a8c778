// Steps for the page tests, in the picture's own coordinates.
import json
import test_tabs { BrowserTab, TestColor, becomes_true, css, open_tab, wait }
import ./examples { Example }
import ./sketch { Sketch }

pub const straight_rail = [(200, 100), (800, 100)]
pub const straight_hem = [(200, 600), (800, 600)]

// Right to 600, back and up to 400, and right again.
pub const one_pleat = [
  (200, 620), (500, 620), (570, 620), (600, 600), (570, 580), (500, 580), (430, 580), (400, 560),
  (430, 540), (470, 540), (530, 540), (800, 540),
]

pub fn open_page() -> BrowserTab {
  tab = open_tab("/")
  tab.set_frame_rate(5)
  tab
}

fn scale(tab: BrowserTab) -> F64 { tab.bounding_box(css("canvas")).width / 1000.0 }

pub fn move_through(tab: BrowserTab, path: [(Int, Int)]) {
  size = scale(tab)
  for (x, y) in path { tab.point_at(css("canvas"), F64(x) * size, F64(y) * size) }
}

// Draws a line, and leaves the pen down.
pub fn begin_line(tab: BrowserTab, path: [(Int, Int)]) {
  move_through(tab, path[..1])
  tab.pointer_down()
  move_through(tab, path[1..])
}

pub fn draw(tab: BrowserTab, path: [(Int, Int)]) {
  begin_line(tab, path)
  tab.pointer_up()
}

// Slides a finger through points that are given as shares of the target's width and height.
pub fn swipe(tab: BrowserTab, target: Str, shares: [(F64, F64)]) {
  box = tab.bounding_box(target)
  tab.finger_down(target, shares[0].0 * box.width, shares[0].1 * box.height)
  for (x, y) in shares[1..] { tab.finger_move(target, x * box.width, y * box.height) }
  tab.finger_up()
}

pub fn open_with_hem(hem: [(Int, Int)]) -> BrowserTab {
  tab = open_page()
  tab.click("Blank page")
  draw(tab, straight_rail)
  draw(tab, hem)
  tab
}

pub fn colors_at(tab: BrowserTab, spots: [(Int, Int)]) -> List<TestColor> {
  size = scale(tab)
  spots.map(((x, y)) => tab.color_at(css("canvas"), F64(x) * size, F64(y) * size))
}

pub const paper = TestColor { r: 251, g: 245, b: 230, a: 255 }

pub fn is_paper(color: TestColor) -> Bool { color == paper }

// Whether this is the tomato print, in any light.
pub fn is_red(color: TestColor) -> Bool { color.r * 10 > color.g * 17 }

// Each number of each color is right to within 3.
pub fn expect_near(found: [TestColor], wanted: [TestColor]) {
  expect found.size == wanted.size
  for i, a in found {
    b = wanted[i]
    expect [a.r - b.r, a.g - b.g, a.b - b.b, a.a - b.a].all(difference => difference.abs() <= 3)
  }
}

pub fn rgb(r: Int, g: Int, b: Int, a: Int = 255) -> TestColor { TestColor { r, g, b, a } }

pub fn fade_to(tab: BrowserTab, percent: Int) {
  tab.type("Opacity", "{percent}")
  tab.focus("Undo")
  wait(200ms)
}

pub fn shows_opacity(tab: BrowserTab, percent: Int) -> Bool {
  tab.value("Opacity") == "{percent}"
    and tab.texts(css("label:has([aria-label=Opacity]) small")) == ["{percent}%"]
}

pub fn summary(tab: BrowserTab) -> Text { tab.texts(css(".summary")).join("") }
pub fn hint(tab: BrowserTab) -> Text { tab.texts(css(".caption [role=status]")).join("") }
pub fn tool(tab: BrowserTab) -> Text { tab.name_of(css(".tools [aria-pressed=true]")) }

pub fn saved_sketch(tab: BrowserTab) -> Sketch {
  text = tab.stored(:local, "sketch") else return Example.shower.sketch()
  json.try_decode<Sketch>(text) else panic("the page saves a sketch that can be read")
}

// Those of the rail, the hem and the draft that are there.
pub fn saved_lines(tab: BrowserTab) -> List<List<(Int, Int)>> {
  Sketch { rail, hem, draft, .. } = saved_sketch(tab)
  [rail, hem, draft].filter_map(it => it.map(stroke => stroke.map(spot => (spot.x, spot.y))))
}

// Chromium keeps 5 MiB of text for a site, of which the test tab takes about 100 bytes.
pub fn fill_storage(tab: BrowserTab) {
  used = tab.stored_keys(:local).sum(key => key.size + (tab.stored(:local, key)?.size else 0))
  tab.store(:local, "ballast", "x".repeat(5 * 1024 * 1024 - used - 170))
}

pub fn download(tab: BrowserTab, button: Str) -> List<u8> {
  earlier = tab.downloads().size
  tab.click(button)
  expect becomes_true(10s, () => tab.downloads().size > earlier)
  tab.downloads()[earlier].body
}
