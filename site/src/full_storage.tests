// These fill Chromium's real storage, which still takes a text that's no longer than the last.
import json
import math { tau }
import test_tabs { BrowserTab, becomes_true, css, wait }
import ./captions { hint, summary }
import ./gestures {
  draw, make_plain_drawing, open_page, open_with_hem, plain_hem, plain_rail, straight_hem,
  straight_rail,
}
import ./point { at }
import ./sample_panels { choose, test_panel }
import ./sketch { Sketch }
import ./stored { fill_storage, saved_lines, saved_sketch }
import ./strokes { Stroke, spot_near }

with test_tabs

fn says_it_cannot_save(tab: BrowserTab) -> Bool {
  tab.has_text(css("body"), "Your changes couldn't be saved on this device.")
}

test "with storage full, Blank page and a new rail leave my drawing saved" {
  set_time_limit(2m)
  tab = open_with_hem(straight_hem)
  fill_storage(tab)
  tab.reload()
  expect not says_it_cannot_save(tab)
  tab.click("Blank page")
  expect summary(tab) == "A blank page" and says_it_cannot_save(tab)
  if each(false, true) {
    tab.click("Dismiss")
    draw(tab, plain_rail)
    expect summary(tab) == "A bare rail" and hint(tab).contains("your changes can't be saved")
  }

  tab.reload()
  expect summary(tab) == "0 folds, 20 stripes"
  expect saved_lines(tab) == [straight_rail, straight_hem]
}

test "with storage full, Theater leaves a longer drawing saved" {
  set_time_limit(3m)
  tab = open_with_hem(straight_hem)
  looped_hem = List.filled_by(501, step => {
    share = F64(step) / 500.0
    angle = 12.0 * tau * share
    spot_near(at(150.0 + 700.0 * share + 30.0 * angle.sin(), 600.0 + 30.0 * angle.cos()))
  })

  tab.store(:local, "sketch", json.encode(Sketch {
    ..saved_sketch(tab),
    hem: Stroke.of(looped_hem),
  }))

  fill_storage(tab)
  tab.reload()
  tab.click("Theater")
  expect summary(tab) == "9 folds, 36 stripes" and says_it_cannot_save(tab)
  tab.reload()
  expect summary(tab) == "12 folds, 20 stripes"
}

fn open_blank_page_with_storage_full() -> BrowserTab {
  tab = open_with_hem(straight_hem)
  fill_storage(tab)
  tab.click("Blank page")
  tab
}

test "back on the drawing that couldn't be put by, a change that fits is saved" {
  set_time_limit(2m)
  tab = open_blank_page_with_storage_full()
  tab.click(each("Undo", "My drawing"))
  tab.click("Dots")
  expect hint(tab).starts_with("Drag across")
  tab.reload()
  expect summary(tab) == "0 folds, 20 columns of dots"
}

test "once there's room, the next change saves both the sketch and the drawing that it replaced" {
  set_time_limit(2m)
  tab = open_blank_page_with_storage_full()
  tab.store(:local, "ballast", none)
  draw(tab, straight_rail)
  expect not says_it_cannot_save(tab)
  tab.reload()
  expect summary(tab) == "A bare rail"
  tab.click("My drawing")
  expect saved_lines(tab) == [straight_rail, straight_hem]
}

test "a sketch that can't be saved gives way to another tab's change" {
  set_time_limit(2m)
  (tab, other) = (open_blank_page_with_storage_full(), open_page())
  other.click("Dots")
  wait(200ms)
  expect summary(tab) == "0 folds, 20 columns of dots" and tab.is_disabled("Undo")
  tab.click("Blank page")
  tab.reload()
  expect [tab, other].all(it => summary(it) == "0 folds, 20 columns of dots")
}

test "a sketch that can't be saved takes no panel, which would be saved over the drawing" {
  set_time_limit(2m)
  tab = open_blank_page_with_storage_full()
  choose(tab, test_panel)
  expect becomes_true(2s, () => tab.has_text(css(".toasts"), "couldn't store"))
  expect summary(tab) == "A blank page" and tab.is_disabled("Remove panel")
  expect saved_lines(tab) == [straight_rail, straight_hem]
}

test "a refused line or a removed hem is spoken of before full storage is" {
  set_time_limit(2m)
  tab = open_page()
  make_plain_drawing(tab)
  fill_storage(tab)
  tab.reload()
  tab.click("Blank page")
  expect hint(tab).starts_with("Storage is full")
  draw(tab, [(300, 200), (320, 200)])
  expect hint(tab).starts_with("That rail is too short")
  draw(tab, plain_rail)
  expect hint(tab).starts_with("Storage is full")
  draw(tab, plain_hem)
  tab.click("Rail")
  draw(tab, [(300, 700), (700, 700)])
  expect hint(tab).starts_with("That rail is too low")
}
