// These draw round parts of the panel, and look for the cloth there.
import test_tabs { BrowserTab, wait }
import ./captions { hint, summary, tool }
import ./colors { colors_at, expect_near, is_red, rgb }
import ./downloaded { download, download_svg }
import ./gestures { draw, open_page, slide_to }
import ./sample_panels {
  blue, drag_panel, flat_png, gray, green, is_on_panel, open_panel, open_with_outlines,
  open_with_panel, test_panel, yellow,
}
import ./saved_png { pixels_in }
import ./stored { saved_sketch }

with test_tabs

test "In front and its key need a panel, but no cloth" {
  tab = open_page()
  tab.press("6")
  expect tab.is_disabled("In front") and tool(tab) == "Hem"
  tab.click("Blank page")
  open_panel(tab, test_panel)
  expect tab.is_disabled("Clear outlines")
  tab.press("6")
  draw(tab, [(450, 300), (550, 300), (550, 700)])
  expect tool(tab) == "In front" and tab.is_enabled("Clear outlines")
}

test "outlines add up whichever way round they go, and move and zoom with the panel" {
  set_time_limit(2m)
  tab = open_with_outlines()
  expect colors_at(tab, [(475, 340), (525, 500), (600, 500)]) == [green, gray, gray]
  expect not colors_at(tab, [(420, 300), (600, 420)]).any(is_on_panel)
  expect summary(tab) == "0 folds, 20 stripes"
  slide_to(tab, "Zoom", 200)
  expect colors_at(tab, [(420, 300)]) == [green]
  drag_panel(tab, [(500, 400), (560, 400)])
  expect colors_at(tab, [(454, 300), (466, 300)]).map(is_on_panel) == [false, true]
}

test "the outlines' lines show only while In front is in hand" {
  tab = open_with_outlines()

  // The second of these is on the straight line that closes the first outline.
  on_lines = [(550, 650), (450, 650)]
  expect not colors_at(tab, on_lines).any(is_on_panel)
  for other in ["Rail", "Folds", "Panel"] {
    tab.click(other)
    wait(200ms)
    expect colors_at(tab, on_lines) == [gray, yellow]
  }
}

test "moving cloth stays out of an outline, even one that's drawn twice round" {
  set_time_limit(2m)
  tab = open_with_panel()
  tab.click("Play")
  draw(tab, [(200, 400), (800, 400)])
  tab.click("In front")
  square = [(520, 400), (680, 400), (680, 540), (520, 540)]
  draw(tab, square[..] + square)
  for _ in 0..4 {
    wait(800ms)
    expect colors_at(tab, [(530, 410), (600, 470), (670, 530)]) == [gray, gray, gray]
    expect not is_on_panel(colors_at(tab, [(600, 390)])[0])
  }
}

test "a thin outline is refused with advice, and Clear outlines is one step" {
  tab = open_with_outlines()
  before = saved_sketch(tab)
  draw(tab, [(400, 300), (406, 300), (406, 500), (400, 500)])
  expect hint(tab).starts_with("That outline is too small.") and saved_sketch(tab) == before
  tab.click("Clear outlines")
  wait(200ms)
  expect not colors_at(tab, [(475, 340), (600, 500)]).any(is_on_panel)
  tab.click("Undo")
  expect saved_sketch(tab) == before
}

test "a drawing comes back on its own panel, in its place and with its outlines" {
  set_time_limit(2m)
  tab = open_with_outlines()
  slide_to(tab, "Zoom", 200)
  drawing = saved_sketch(tab)
  tab.click("Theater")
  expect saved_sketch(tab).panel == drawing.panel
  open_panel(tab, flat_png(40, 30, color: blue))
  expect tab.value("Zoom") == "100" and tab.is_disabled("Clear outlines")
  theater = saved_sketch(tab)

  tab.reload()
  tab.click("My drawing")
  second = open_page()
  wait(400ms)
  for it in [tab, second] {
    expect saved_sketch(it) == drawing and it.value("Zoom") == "200"
    expect colors_at(it, [(420, 300), (20, 20)]) == [green, green]
  }

  tab.click("Undo")
  wait(400ms)
  for it in [tab, second] {
    expect saved_sketch(it) == theater and colors_at(it, [(20, 20)]) == [blue]
  }
}

// An arch, and a bar across its foot.
fn open_with_gap_between_outlines() -> BrowserTab {
  tab = open_with_panel()
  tab.click("In front")
  draw(tab, [
    (350, 250), (650, 250), (650, 550), (600, 550), (600, 290), (400, 290), (400, 550), (350, 550),
  ])
  draw(tab, [(350, 500), (650, 500), (650, 550), (350, 550)])
  tab.click("Hem")
  wait(200ms)
  tab
}

test "a gap that only two outlines together surround keeps its cloth" {
  set_time_limit(2m)
  tab = open_with_gap_between_outlines()
  expect_near(colors_at(tab, [(490, 340)]), [rgb(224, 76, 57)])
  expect colors_at(tab, [(490, 270), (490, 525)]) == [green, yellow]
  spots = [(480, 680), (480, 540), (480, 1050)]
  expect pixels_in(download(tab, "Cloth as PNG"), spots).map(color => color.a) == [255, 0, 0]
  expect download_svg(tab).has_cloth_at(spots) == [true, false, false]
}

test "the same file opened again is a new panel, and one Undo brings back the old one" {
  set_time_limit(2m)
  tab = open_with_gap_between_outlines()
  slide_to(tab, "Zoom", 200)
  before = saved_sketch(tab)
  open_panel(tab, test_panel)
  expect tab.value("Zoom") == "100" and tab.is_disabled("Clear outlines")
  expect colors_at(tab, [(490, 270)]).all(is_red)
  tab.click("Undo")
  wait(400ms)
  expect saved_sketch(tab) == before and tab.value("Zoom") == "200"

  // At 200%, the top of the arch ends at y = 205, just below the rail.
  expect tab.is_enabled("Clear outlines") and colors_at(tab, [(490, 203)]) == [green]
}
