// These fill Chromium's real storage, which still takes a text that's no longer than the last.
import json
import math { tau }
import test_tabs { BrowserTab, css }
import ./gestures {
  draw, fill_storage, open_with_hem, saved_lines, saved_sketch, straight_hem, straight_rail,
  summary,
}
import ./point { at }
import ./sketch { Sketch }
import ./strokes { Stroke, spot_near }

with test_tabs

fn says_it_cannot_save(tab: BrowserTab) -> Bool {
  tab.has_text(css("body"), "Your changes couldn't be saved on this device.")
}

test "with storage full, Blank page and a new rail leave my drawing saved" {
  set_time_limit(2m)
  tab = open_with_hem(straight_hem)
  fill_storage(tab)
  tab.reload()
  expect not says_it_cannot_save(tab)
  tab.click("Blank page")
  expect summary(tab) == "A blank page" and says_it_cannot_save(tab)
  if each(false, true) {
    tab.click("Dismiss")
    draw(tab, [(300, 200), (700, 200)])
    expect summary(tab) == "A bare rail" and says_it_cannot_save(tab)
  }

  tab.reload()
  expect summary(tab) == "0 folds, 20 stripes"
  expect saved_lines(tab) == [straight_rail, straight_hem]
}

test "with storage full, Theater leaves a longer drawing saved" {
  set_time_limit(3m)
  tab = open_with_hem(straight_hem)
  looped_hem = List.filled_by(501, step => {
    share = F64(step) / 500.0
    angle = 12.0 * tau * share
    spot_near(at(150.0 + 700.0 * share + 30.0 * angle.sin(), 600.0 + 30.0 * angle.cos()))
  })

  tab.store(:local, "sketch", json.encode(Sketch {
    ..saved_sketch(tab),
    hem: Stroke.of(looped_hem),
  }))

  fill_storage(tab)
  tab.reload()
  tab.click("Theater")
  expect summary(tab) == "9 folds, 36 stripes" and says_it_cannot_save(tab)
  tab.reload()
  expect summary(tab) == "12 folds, 20 stripes"
}
