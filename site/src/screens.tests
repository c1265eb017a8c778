// These measure the page on screens of many sizes, and work it with a finger.
import test_tabs { BoundingBox, BrowserTab, css, open_blank_tab, wait }
import ./captions { shows_opacity, summary }
import ./colors { colors_at }
import ./gestures { open_page }
import ./sample_panels { blue, green, open_panel, test_panel }

with test_tabs

fn open_on_touch_screen(width: Int, height: Int, is_still: Bool = false) -> BrowserTab {
  tab = open_blank_tab()
  tab.add_touch_screen()
  tab.resize(width, height)
  tab.set_reduced_motion(is_still)
  tab.visit("/")
  tab.set_frame_rate(5)
  tab
}

// Slides a finger through points that are given as shares of the target's width and height.
fn swipe(tab: BrowserTab, target: Str, shares: [(F64, F64)]) {
  box = tab.bounding_box(target)
  tab.finger_down(target, shares[0].0 * box.width, shares[0].1 * box.height)
  for (x, y) in shares[1..] { tab.finger_move(target, x * box.width, y * box.height) }
  tab.finger_up()
}

test "a sideways phone shows the whole picture, and a swipe beside it only scrolls" {
  set_time_limit(3m)
  (width, height) = each((844, 390), (667, 375), (568, 320), (900, 360))
  tab = open_on_touch_screen(width, height, is_still: true)
  start = tab.bounding_box(css("canvas"))
  tab.scroll_by(css("h1"), 0.0, start.y - (F64(height) - start.height) / 2.0)
  wait(1s)
  box = tab.bounding_box(css("canvas"))
  expect box.y >= 0.0 and box.y + box.height <= F64(height)
  expect (box.width * 3.0 - box.height * 4.0).abs() < 0.1

  // The swipe goes up on the left, and back down on the right.
  for (x, distance) in [(box.x - 25.0, -100.0), (box.x + box.width + 25.0, 100.0)] {
    before = tab.bounding_box(css("main")).y
    tab.finger_down(css("main"), x, F64(height) / 2.0 - before)
    tab.finger_move(css("main"), x, F64(height) / 2.0 - before + distance)
    tab.finger_up()
    wait(1s)
    expect (tab.bounding_box(css("main")).y - before) / distance > 0.5
    expect summary(tab) == "8 folds, 20 stripes" and tab.is_disabled("Undo")
  }

  swipe(tab, css("canvas"), [(0.2, 0.6), (0.8, 0.6)])
  expect summary(tab) == "0 folds, 20 stripes"
  for button in ["Undo", "Checks", "From above", "Cloth as SVG", "Blank page"] { tab.tap(button) }
  expect summary(tab) == "A blank page"
}

test "an upright phone's picture takes the screen's width" {
  box = open_on_touch_screen(390, 844, is_still: true).bounding_box(css("canvas"))
  expect (box.width, box.height) == (356.0, 267.0)
}

// These have both sides of each width at which the layout changes.
const widths = [568, 576, 577, 640, 740, 844, 896, 897, 932, 1100, 1400]
const heights = [320, 360, 412, 440, 496, 497, 560, 700, 1000]

test "on any screen from 568 by 320 up, the whole picture fits, and isn't tiny" {
  set_time_limit(3m)
  tab = if each(true, false) { open_on_touch_screen(568, 320, is_still: true) } else { open_page() }
  for width in widths {
    for height in heights {
      tab.resize(width, height)
      box = tab.bounding_box(css("canvas"))
      expect box.height <= F64(height) and box.width >= 380.0
      expect (box.width * 3.0 - box.height * 4.0).abs() < 0.1
      expect not tab.overflows_horizontally(css("html"))
    }
  }
}

test "on any sideways phone, there's an empty strip of 44 pixels on each side of the picture" {
  set_time_limit(3m)
  tab = open_on_touch_screen(568, 320, is_still: true)
  for width in widths {
    for height in heights.filter(it => it < width and (it <= 496 or width <= 896)) {
      tab.resize(width, height)
      box = tab.bounding_box(css("canvas"))
      with_strips = BoundingBox { ..box, x: box.x - 44.0, width: box.width + 88.0 }
      expect with_strips.x >= 0.0 and with_strips.x + with_strips.width <= F64(width)
      expect not tab.bounding_boxes(css("button, input")).any(it => it.overlaps(with_strips))
    }
  }
}

test "the page fits a phone" {
  tab = open_page()
  tab.resize(360, 740)
  expect not tab.overflows_horizontally(css("html"))
  expect tab.bounding_box(css("canvas")).width > 320.0
}

test "the six tools leave room for the whole easel in the window" {
  tab = open_page()
  for (width, height) in [(1280, 800), (1280, 785), (1280, 720), (1366, 650), (1920, 1000)] {
    tab.resize(width, height)
    caption = tab.bounding_box(css(".caption"))
    expect caption.y + caption.height <= F64(height)
  }
}

test "a second finger doesn't spoil the line, and a canceled touch draws nothing" {
  tab = open_on_touch_screen(1280, 800)
  canvas = css("canvas")
  tab.finger_down(canvas, 100.0, 400.0)
  tab.finger_move(canvas, 400.0, 400.0)
  tab.cancel_touch()
  expect summary(tab) == "8 folds, 20 stripes"

  tab.finger_down(canvas, 100.0, 400.0)
  tab.finger_move(canvas, 300.0, 400.0)
  tab.finger_down(canvas, 200.0, 450.0, finger: 2)
  tab.finger_move(canvas, 100.0, 450.0, finger: 2)
  tab.finger_up(finger: 2)
  tab.finger_move(canvas, 500.0, 400.0)
  tab.finger_up()
  expect summary(tab) == "0 folds, 20 stripes"
}

test "on a phone the slider fits, and works with a finger or the keyboard" {
  set_time_limit(2m)
  tab = open_on_touch_screen(320, 1400)
  expect not tab.overflows_horizontally(css("html, label:has([aria-label=Opacity]) span"))
  swipe(tab, "Opacity", [(0.97, 0.5), (0.7, 0.5), (0.5, 0.5)])
  expect shows_opacity(tab, 60)
  tab.tap("Undo")
  expect shows_opacity(tab, 100) and tab.is_disabled("Undo")
  for (key, percent) in [("right", 100), ("left", 95), ("home", 20), ("up", 25), ("ctrl+z", 20)] {
    tab.press_in("Opacity", key)
    expect shows_opacity(tab, percent)
  }
}

test "on a phone the panel's controls fit, and work with a finger" {
  set_time_limit(2m)
  tab = open_on_touch_screen(320, 900)
  tab.tap("Pause")
  open_panel(tab, test_panel)
  expect not tab.overflows_horizontally(css("html, .tools button, .choices"))

  tab.tap("Panel")
  swipe(tab, css("canvas"), [(0.5, 0.5), (0.4, 0.7)])
  tab.tap("In front")
  swipe(tab, css("canvas"), [(0.2, 0.3), (0.35, 0.3), (0.35, 0.6), (0.2, 0.6)])
  wait(200ms)
  expect colors_at(tab, [(275, 400), (640, 170)]) == [green, blue]
  swipe(tab, "Zoom", [(0.03, 0.5), (0.5, 0.5), (1.0, 0.5)])
  expect tab.value("Zoom") == "800"
  tab.tap("Clear outlines")
  for _ in 0..2 { tab.tap("Undo") }
  expect tab.value("Zoom") == "100" and tab.is_enabled("Clear outlines")
}
