// These pull the sliders with a real pointer, and follow Undo and Redo.
import test_tabs { BrowserTab }
import ./gestures { saved_sketch, summary }
import ./sample_panels { open_with_panel }

with test_tabs

// One pull, through points that are given as shares of the slider's width.
fn pull(tab: BrowserTab, slider: Str, shares: [F64]) {
  box = tab.bounding_box(slider)
  for i, share in shares {
    tab.point_at(slider, share * box.width, box.height / 2.0)
    if i == 0 { tab.pointer_down() }
  }

  tab.pointer_up()
}

test "a peek with any slider leaves Undo and Redo as they were" {
  set_time_limit(3m)
  (slider, home) = each(("Opacity", 0.99), ("Zoom", 0.01), ("Repeats", 0.5), ("Light", 0.26))
  tab = open_with_panel()
  drawing = saved_sketch(tab)
  pull(tab, slider, [home, 0.38, home])
  tab.click("Undo")
  expect summary(tab) == "A bare rail"
  pull(tab, slider, [home, 0.38, home])
  tab.click("Redo")
  expect saved_sketch(tab) == drawing

  // A pull that ends elsewhere is still one step, and empties Redo.
  tab.click("Undo")
  bare = saved_sketch(tab)
  pull(tab, slider, [home, 0.7, home, 0.38])
  expect tab.is_disabled("Redo") and saved_sketch(tab) != bare
  tab.click("Undo")
  expect saved_sketch(tab) == bare
}
