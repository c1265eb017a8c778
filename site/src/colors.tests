// Reads colors off the page's picture, and compares them.
import test_tabs { BrowserTab, TestColor, css }
import ./gestures { picture_scale }

pub const paper = TestColor { r: 251, g: 245, b: 230, a: 255 }

pub fn rgb(r: Int, g: Int, b: Int, a: Int = 255) -> TestColor { TestColor { r, g, b, a } }

pub fn colors_at(tab: BrowserTab, spots: [(Int, Int)]) -> List<TestColor> {
  size = picture_scale(tab)
  spots.map(((x, y)) => tab.color_at(css("canvas"), F64(x) * size, F64(y) * size))
}

pub fn is_paper(color: TestColor) -> Bool { color == paper }

// Whether this is the tomato print, in any light.
pub fn is_red(color: TestColor) -> Bool { color.r * 10 > color.g * 17 }

// Each number of each color is right to within the tolerance.
pub fn expect_near(found: [TestColor], wanted: [TestColor], tolerance: Int = 3) {
  expect found.size == wanted.size
  for i, a in found {
    b = wanted[i]
    expect [a.r - b.r, a.g - b.g, a.b - b.b, a.a - b.a].all(gap => gap.abs() <= tolerance)
  }
}
