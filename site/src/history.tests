import test_tabs { wait }
import ./captions { summary, tool }
import ./gestures { begin_line, one_pleat, open_page, open_with_hem, straight_hem }
import ./stored { saved_sketch }

with test_tabs

test "Undo takes back one line at a time, and the tool keeps up" {
  tab = open_with_hem(one_pleat)
  tab.click("Undo")
  expect summary(tab) == "A bare rail" and tool(tab) == "Hem"
  tab.press("ctrl+z")
  expect summary(tab) == "A blank page" and tool(tab) == "Rail"
  tab.click("Undo")
  expect summary(tab) == "8 folds, 20 stripes" and tab.is_disabled("Undo")
  for _ in 0..3 { tab.click("Redo") }
  expect summary(tab) == "1 fold, 20 stripes" and tab.is_disabled("Redo")
}

test "choosing what's already chosen leaves nothing to undo" {
  tab = open_page()
  for choice in ["Shower", "Stripes", "Tomato", "From below"] { tab.click(choice) }
  expect tab.is_disabled("Undo")
}

test "undoing in the middle of a line drops the line" {
  tab = open_with_hem(straight_hem)
  tab.press("2")
  begin_line(tab, one_pleat)
  tab.press("ctrl+z")
  tab.pointer_up()
  expect summary(tab) == "A bare rail"
}

test "another tab's work shows here, and can't be undone from here" {
  (first, second) = (open_page(), open_page())
  first.click("Dots")
  second.click("Cascade")
  wait(200ms)
  expect summary(first) == "4 folds, 20 checks across" and first.is_disabled("Undo")
}

test "even a slider that's pulled away and back in another tab empties Undo and Redo here" {
  (tab, other) = (open_page(), open_page())
  for button in ["Dots", "Harbor", "Undo"] { tab.click(button) }
  wait(200ms)
  expect tab.is_enabled("Undo") and tab.is_enabled("Redo")
  before = saved_sketch(tab)
  for percent in ["50", "100"] {
    other.type("Opacity", percent)
    wait(200ms)
  }

  expect saved_sketch(tab) == before and tab.is_disabled("Undo") and tab.is_disabled("Redo")
}
