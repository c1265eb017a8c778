import test_tabs { BrowserTab, TestColor, becomes_true, css, wait }
import ./captions { hint, summary }
import ./colors { colors_at, is_paper }
import ./downloaded { download, download_svg }
import ./gestures { draw, open_page, open_with_hem, straight_hem }
import ./sample_panels {
  blue, choose, flat_png, gray, green, open_panel, open_with_panel, test_panel, turned_jpeg, yellow,
}
import ./saved_png { size_of }
import ./stored { fill_storage, saved_lines, saved_sketch }

with test_tabs

test "the panel lies on the paper behind the cloth, with no rod or shadow" {
  tab = open_with_panel()
  expect summary(tab) == "0 folds, 20 stripes"
  expect colors_at(tab, [(400, 100), (600, 100), (400, 700), (600, 700)])
    == [green, blue, yellow, gray]
  expect colors_at(tab, [(252, 100), (748, 700), (400, 183), (708, 500)])
    == [green, gray, green, gray]
  expect colors_at(tab, [(100, 375), (248, 100), (752, 700)]).all(is_paper)
  expect not colors_at(tab, [(400, 300)]).has(green)
  expect hint(tab)
    == "Sweep a third stroke sideways. It's a draft, and it blows the cloth that way."
}

test "with no rod, a bare rail shows in pencil" {
  tab = open_with_panel()
  tab.click("Undo")
  wait(200ms)
  expect colors_at(tab, [(400, 183), (400, 200)]).map(color => color == green) == [true, false]
}

fn sample_of(tab: BrowserTab) -> List<TestColor> {
  wait(200ms)
  colors_at(tab, List.filled_by(24, i => (80 + 130 * (i % 6), 62 + 197 * (i / 6))))
}

test "my lines stay under a panel, and Remove panel brings back the page as it was" {
  set_time_limit(2m)
  tab = open_page()
  wait(1200ms)
  tab.click("Pause")
  (lines, picture) = (saved_lines(tab), sample_of(tab))
  expect tab.is_disabled("Remove panel")
  open_panel(tab, test_panel)
  expect saved_lines(tab) == lines and sample_of(tab) != picture
  tab.click("Remove panel")
  expect sample_of(tab) == picture and tab.is_disabled("Remove panel")
}

fn is_refused(tab: BrowserTab, file: [u8], message: Str) -> Bool {
  choose(tab, file)
  becomes_true(2s, () => tab.has_text(css(".toasts"), message))
}

test "a file that won't do gets a message, and leaves the sketch, Undo and Redo as they were" {
  set_time_limit(2m)
  tab = open_with_panel()
  tab.click("Dots")
  tab.click("Undo")
  before = saved_sketch(tab)
  for (file, message) in [
    ("Not a picture".bytes.list(), "isn't a PNG or a JPEG"),
    (flat_png(5001, 10), "too large"),
    (test_panel[..test_panel.size / 2].list(), "couldn't be read"),
    (flat_png(10, 5001), "too large"),
  ] {
    expect is_refused(tab, file, message)
    wait(6s)
    expect not tab.has_text(css("body"), message)
  }

  tab.set_storage_full(true)
  expect is_refused(tab, flat_png(10, 10), "couldn't store")
  tab.set_storage_full(false)
  expect saved_sketch(tab) == before and colors_at(tab, [(400, 100)]) == [green]
  expect tab.is_enabled("Redo")
  tab.click("Undo")
  expect summary(tab) == "A bare rail"
}

test "a panel is refused if there's room for its file, but not for the sketch that names it" {
  tab = open_with_hem(straight_hem)
  before = saved_sketch(tab)
  fill_storage(tab)
  expect is_refused(tab, test_panel, "couldn't store")
  expect saved_sketch(tab) == before and tab.is_disabled("Remove panel")
  tab.click("Undo")
  expect summary(tab) == "A bare rail"
}

test "a photo that's marked as turned lies upright" {
  tab = open_with_panel(turned_jpeg)
  shown = colors_at(tab, [(260, 100), (740, 100), (260, 700), (740, 700)])
  for i, color in [green, blue, yellow, gray] {
    expect (shown[i].r - color.r).abs() + (shown[i].b - color.b).abs() < 8
  }

  expect colors_at(tab, [(240, 375), (760, 375)]).all(is_paper)
}

test "the panel outlasts a reload, and is the same in another tab" {
  (first, second) = (open_with_panel(), open_page())
  wait(200ms)
  expect colors_at(second, [(400, 100)]) == [green]
  open_panel(second, flat_png(30, 20, color: yellow))
  second.reload()
  wait(200ms)
  for tab in [first, second] { expect colors_at(tab, [(100, 100)]) == [yellow] }
}

fn open_with_lost_panel() -> BrowserTab {
  tab = open_with_panel()
  tab.store_file("panel/{saved_sketch(tab).panel?.id else ""}", none)
  tab.reload()
  wait(200ms)
  tab
}

test "if the browser has lost the panel's file, the page says so" {
  tab = open_with_lost_panel()
  expect hint(tab).contains("couldn't find") and colors_at(tab, [(400, 100)]).all(is_paper)
  open_panel(tab, test_panel)
  expect hint(tab).starts_with("Drag") and colors_at(tab, [(400, 100)]) == [green]
}

test "a refused line is spoken of before a lost panel, whose cloth still downloads" {
  set_time_limit(2m)
  tab = open_with_lost_panel()
  expect hint(tab).starts_with("The browser couldn't find")
  draw(tab, [(300, 600), (320, 600)])
  expect hint(tab).starts_with("That hem is too narrow")
  tab.press("escape")
  expect hint(tab).starts_with("The browser couldn't find")

  tab.click("Whole picture")
  message = "The browser couldn't make the picture."
  expect becomes_true(2s, () => tab.has_text(css(".toasts"), message))
  expect tab.downloads().is_empty()
  expect size_of(download(tab, "Cloth as PNG")) == (1000, 1500)
  expect download_svg(tab).text.contains(`width="1000" height="1500"`)
}

test "a lost panel is spoken of before full storage is" {
  set_time_limit(2m)
  tab = open_with_lost_panel()
  fill_storage(tab)
  tab.click("Blank page")
  expect summary(tab) == "A blank page" and hint(tab).starts_with("The browser couldn't find")
  tab.click("Remove panel")
  expect hint(tab).starts_with("Storage is full")
}

test "examples and Blank page keep the panel, which doesn't make an example my own" {
  tab = open_page()
  open_panel(tab, test_panel)
  panel = saved_sketch(tab).panel
  for button in ["Theater", "Blank page", "Shower"] {
    tab.click(button)
    expect saved_sketch(tab).panel == panel and tab.is_disabled("My drawing")
  }
}

test "a drawing that's put by with no panel comes back with none" {
  tab = open_with_hem(straight_hem)
  tab.click("Skirt")
  open_panel(tab, test_panel)
  tab.click("My drawing")
  wait(200ms)
  expect summary(tab) == "0 folds, 20 stripes" and colors_at(tab, [(400, 20)]).all(is_paper)
  tab.click("Undo")
  wait(200ms)
  expect colors_at(tab, [(400, 20)]) == [green]
}
