// These move the panel on the page, and blow the cloth over it.
import test_tabs { BrowserTab, TestColor, wait }
import ./captions { tool }
import ./colors { colors_at, is_paper }
import ./gestures { begin_line, draw, open_page, slide_to }
import ./sample_panels { blue, drag_panel, green, open_panel, open_with_panel, test_panel, yellow }
import ./stored { saved_lines, saved_sketch }

with test_tabs

fn row_of(tab: BrowserTab, from: Int, y: Int) -> List<TestColor> {
  colors_at(tab, List.filled_by(8, i => (from + 7 * i, y)))
}

test "the Panel tool and its key need a panel, but no cloth" {
  tab = open_page()
  tab.press("5")
  expect tab.is_disabled("Panel") and tab.is_disabled("Zoom") and tool(tab) == "Hem"
  tab.click("Blank page")
  open_panel(tab, test_panel)
  tab.press("5")
  expect tool(tab) == "Panel"
  tab.click("Remove panel")
  expect tool(tab) == "Rail"
}

test "a zoom and a drag move the panel under the cloth, and are a step each" {
  set_time_limit(2m)
  tab = open_with_panel()
  (before, cloth) = (saved_sketch(tab), row_of(tab, 310, 500))
  slide_to(tab, "Zoom", 200)
  drag_panel(tab, [(500, 400), (530, 350), (600, 300)])

  // The panel's quarters now meet at (600, 275), and it begins at x = 100.
  expect colors_at(tab, [(597, 100), (603, 100), (200, 272), (200, 278), (103, 700)])
    == [green, blue, green, yellow, yellow]
  expect colors_at(tab, [(97, 700)]).all(is_paper) and row_of(tab, 310, 500) == cloth
  for _ in 0..2 { tab.click("Undo") }
  expect saved_sketch(tab) == before and tab.value("Zoom") == "100"
}

test "the panel follows a drag past the picture's edge, stops at the center, and Escape drops it" {
  tab = open_with_panel()
  before = saved_sketch(tab)
  tab.press("5")
  begin_line(tab, [(900, 400), (1300, 400)])
  wait(200ms)
  expect colors_at(tab, [(497, 100), (503, 100)]).map(is_paper) == [true, false]
  tab.press("escape")
  tab.pointer_up()
  expect saved_sketch(tab) == before

  // A press that goes nowhere is no step.
  draw(tab, [(500, 400)])
  tab.click("Undo")
  expect saved_lines(tab).size == 1
}

fn hang_beside_the_panel(tab: BrowserTab) {
  tab.click("Rail")
  draw(tab, [(850, 200), (980, 200)])
  draw(tab, [(850, 600), (980, 600)])
  tab.click("Draft")
  draw(tab, [(400, 400), (800, 400)])
}

fn has_the_bather(tab: BrowserTab) -> Bool {
  wait(200ms)
  colors_at(tab, [(825, 640)]) == [TestColor { r: 233, g: 168, b: 124, a: 255 }]
}

test "on a panel a draft blows the way that it was swept, and a paused pose outlasts a drag" {
  set_time_limit(2m)
  tab = open_with_panel()
  tab.click("Play")
  hang_beside_the_panel(tab)
  wait(3400ms)
  tab.click("Pause")
  expect colors_at(tab, [(800, 560), (860, 560), (915, 560), (100, 705), (900, 183)]).all(is_paper)
  expect not has_the_bather(tab)
  pose = row_of(tab, 930, 400)
  expect not pose.any(is_paper)
  drag_panel(tab, [(500, 400), (400, 400)])
  expect row_of(tab, 930, 400) == pose

  placed = saved_sketch(tab)
  tab.click("Remove panel")
  expect has_the_bather(tab) and not colors_at(tab, [(900, 183), (100, 705)]).any(is_paper)
  tab.click("Undo")
  expect not has_the_bather(tab) and saved_sketch(tab) == placed and row_of(tab, 930, 400) == pose
  expect colors_at(tab, [(160, 100)]) == [green]
}

test "a draft that's drawn while paused turns toward the leg when the panel goes" {
  tab = open_with_panel()
  hang_beside_the_panel(tab)
  wait(200ms)
  expect colors_at(tab, [(900, 540)]).all(is_paper)
  tab.click("Remove panel")
  wait(200ms)

  // The cloth is red or cream, and the tiles are green.
  expect colors_at(tab, [(900, 540), (985, 540)]).map(it => it.r > it.g) == [true, false]
}
