import test_tabs { BrowserTab, css, open_blank_tab, wait }
import ./colors { colors_at }

with test_tabs

fn open_in_window(width: Int, pixel_ratio: F64 = 1.0) -> BrowserTab {
  tab = open_blank_tab()
  tab.resize(width, 800, pixel_ratio: pixel_ratio)
  tab.set_reduced_motion(true)
  tab.visit("/")
  wait(100ms)
  tab
}

// The water in the tray is at the foot of the first picture.
fn shows_the_tray(tab: BrowserTab) -> Bool {
  colors_at(tab, [(250, 705)]).all(color => (color.r, color.g, color.b) == (181, 224, 242))
}

test "the whole picture shows on a canvas that's 300 wide, as a new one is" {
  tab = open_in_window(334)
  expect tab.bounding_box(css("canvas")).width == 300.0
  expect shows_the_tray(tab)
}

test "the whole picture shows in any window, when the page opens and after it's resized" {
  set_time_limit(3m)
  tab = open_in_window(234 + 100 * each(0..3), pixel_ratio: each(1.0, 1.5, 2.0))
  expect shows_the_tray(tab)
  for width in [640, 334] {
    tab.resize(width, 800)
    wait(100ms)
    expect shows_the_tray(tab)
  }
}
