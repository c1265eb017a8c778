// These measure the picture on screens of many sizes.
import test_tabs { BoundingBox, BrowserTab, css, open_blank_tab, wait }
import ./captions { summary }
import ./gestures { open_page, swipe }

with test_tabs

fn open_on_phone(width: Int, height: Int) -> BrowserTab {
  tab = open_blank_tab()
  tab.add_touch_screen()
  tab.resize(width, height)
  tab.set_reduced_motion(true)
  tab.visit("/")
  tab.set_frame_rate(5)
  tab
}

test "a sideways phone shows the whole picture, and a swipe beside it only scrolls" {
  set_time_limit(3m)
  (width, height) = each((844, 390), (667, 375), (568, 320), (900, 360))
  tab = open_on_phone(width, height)
  start = tab.bounding_box(css("canvas"))
  tab.scroll_by(css("h1"), 0.0, start.y - (F64(height) - start.height) / 2.0)
  wait(1s)
  box = tab.bounding_box(css("canvas"))
  expect box.y >= 0.0 and box.y + box.height <= F64(height)
  expect (box.width * 3.0 - box.height * 4.0).abs() < 0.1

  // The swipe goes up on the left, and back down on the right.
  for (x, distance) in [(box.x - 25.0, -100.0), (box.x + box.width + 25.0, 100.0)] {
    before = tab.bounding_box(css("main")).y
    tab.finger_down(css("main"), x, F64(height) / 2.0 - before)
    tab.finger_move(css("main"), x, F64(height) / 2.0 - before + distance)
    tab.finger_up()
    wait(1s)
    expect (tab.bounding_box(css("main")).y - before) / distance > 0.5
    expect summary(tab) == "8 folds, 20 stripes" and tab.is_disabled("Undo")
  }

  swipe(tab, css("canvas"), [(0.2, 0.6), (0.8, 0.6)])
  expect summary(tab) == "0 folds, 20 stripes"
  for button in ["Undo", "Checks", "From above", "Cloth as SVG", "Blank page"] { tab.tap(button) }
  expect summary(tab) == "A blank page"
}

test "an upright phone's picture takes the screen's width" {
  box = open_on_phone(390, 844).bounding_box(css("canvas"))
  expect (box.width, box.height) == (356.0, 267.0)
}

// These have both sides of each width at which the layout changes.
const widths = [568, 576, 577, 640, 740, 844, 896, 897, 932, 1100, 1400]
const heights = [320, 360, 412, 440, 496, 497, 560, 700, 1000]

test "on any screen from 568 by 320 up, the whole picture fits, and isn't tiny" {
  set_time_limit(3m)
  tab = if each(true, false) { open_on_phone(568, 320) } else { open_page() }
  for width in widths {
    for height in heights {
      tab.resize(width, height)
      box = tab.bounding_box(css("canvas"))
      expect box.height <= F64(height) and box.width >= 380.0
      expect (box.width * 3.0 - box.height * 4.0).abs() < 0.1
      expect not tab.overflows_horizontally(css("html"))
    }
  }
}

test "on any sideways phone, there's an empty strip of 44 pixels on each side of the picture" {
  set_time_limit(3m)
  tab = open_on_phone(568, 320)
  for width in widths {
    for height in heights.filter(it => it < width and (it <= 496 or width <= 896)) {
      tab.resize(width, height)
      box = tab.bounding_box(css("canvas"))
      with_strips = BoundingBox { ..box, x: box.x - 44.0, width: box.width + 88.0 }
      expect with_strips.x >= 0.0 and with_strips.x + with_strips.width <= F64(width)
      expect not tab.bounding_boxes(css("button, input")).any(it => it.overlaps(with_strips))
    }
  }
}
