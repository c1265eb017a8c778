import test_tabs { BrowserTab, becomes_true, wait }
import ./captions { summary }
import ./colors { colors_at, expect_near, is_red }
import ./downloaded { download, download_svg }
import ./gestures {
  draft_to_the_left, draw, one_pleat, open_page, open_with_hem, slide_to, straight_hem,
  straight_rail,
}
import ./sample_panels { open_with_panel }
import ./saved_png { colors_in, pixels_in, size_of }

with test_tabs

// A saved picture has more pixels than the page, so it samples the shading a little differently.
const sampling_error = 12

// The layers of `one_pleat` in an SVG, from back to front. They're numbered along the hem, which is
// the order in which they begin on the rail.
fn layers_in_svg(tab: BrowserTab) -> List<Int> {
  starts = download_svg(tab).shapes_in("#fff6e3").map(ground => ground[0][0].x)
  starts.map(start => starts.count(other => other < start))
}

test "README.md's first cloth comes out as it says" {
  set_time_limit(2m)
  tab = open_page()
  tab.click("Blank page")
  draw(tab, straight_rail)
  expect summary(tab) == "A bare rail"
  draw(tab, [(200, 540), (600, 540), (400, 600), (800, 600)])
  expect summary(tab) == "1 fold, 20 stripes"
  png = download(tab, "Cloth as PNG")
  expect tab.downloads()[0].name == "cloth.png" and size_of(png) == (2000, 1500)
  expect colors_in(png, [(500, 400), (50, 50)]).map(color => color.a) == [255, 0]
}

test "the picture and the cloth download as large PNGs" {
  set_time_limit(2m)
  tab = open_page()
  tab.click("Pause")
  tab.click("Whole picture")
  tab.click("Cloth as PNG")
  expect becomes_true(10s, () => tab.downloads().size == 2)
  files = tab.downloads()
  expect files.map(file => file.name) == ["drapery.png", "cloth.png"]

  // A PNG gives its width and height just after its signature.
  expect files.all(file => file.body.be32(16) == 2000 and file.body.be32(20) == 1500)
  expect files[1].body.size < files[0].body.size
}

test "the SVG has the stripes that are on the page, and no paper" {
  tab = open_with_hem(straight_hem)
  tab.click("Pause")
  tab.type("Repeats", "4")
  svg = download_svg(tab)
  [stripes] = svg.shapes_in("#e8503a") else panic("one layer has one print")
  expect stripes.size == 4 and not svg.text.contains("#fbf5e6")
}

test "there's nothing to download from a blank page" {
  tab = open_page()
  tab.click("Blank page")
  expect tab.is_disabled("Whole picture") and tab.is_disabled("Cloth as SVG")
}

test "the SVG catches the cloth in its pose" {
  set_time_limit(2m)
  tab = open_page()
  wait(3400ms)

  // At rest the curtain ends before 630, and this gust carries it to the leg at 725.
  xs = download_svg(tab).layer_edges().flat_map(edge => edge.map(point => point.x))
  expect (xs.max() else 0.0).is_near(725.0, 30.0)
}

test "the SVG has its layers from back to front, and a turned fold stays so in a draft" {
  set_time_limit(2m)
  tab = open_with_hem(one_pleat)
  expect layers_in_svg(tab) == [0, 1, 2]
  tab.click("Folds")
  tab.click("Turn fold 1")
  expect layers_in_svg(tab) == [2, 1, 0]
  tab.click("Draft")
  draw(tab, draft_to_the_left)
  wait(1s)
  expect tab.is_enabled("Still the air") and layers_in_svg(tab) == [2, 1, 0]
  tab.click("Still the air")
  expect layers_in_svg(tab) == [2, 1, 0]
  tab.click("From above")
  expect layers_in_svg(tab) == [0, 1, 2]
}

test "the cloth's PNG has the cloth that's on the page, in its pose, and nothing else" {
  set_time_limit(2m)
  tab = open_with_hem(one_pleat)
  tab.click("Pause")
  tab.type("Repeats", "4")
  draw(tab, draft_to_the_left)
  wait(200ms)

  // The gust has carried the cloth's left side out past where it was drawn.
  on_cloth = [(190, 520), (200, 350), (300, 300), (400, 300), (600, 300), (700, 300), (780, 200)]
  off_cloth = [(900, 300), (500, 700), (500, 88), (130, 680)]
  saved = colors_in(download(tab, "Cloth as PNG"), on_cloth[..] + off_cloth)
  shown = colors_at(tab, on_cloth)
  expect shown.any(is_red) and not shown.all(is_red)
  expect_near(saved[..on_cloth.size], shown, tolerance: sampling_error)
  expect saved[on_cloth.size..].all(color => color.a == 0)
}

test "cloth that laps over itself beside a steep rail has no hole in it" {
  set_time_limit(2m)
  tab = open_page()
  tab.click("Pause")
  tab.click("Blank page")
  draw(tab, [(200, 80), (500, 380)])
  draw(tab, [(550, 620), (950, 620)])
  wait(200ms)

  // These are just over the rail's low end, where the threads from higher up sweep past it.
  spots = List.filled_by(16, i => (480 + 2 * i, 352 + i))
  expect colors_in(download(tab, "Cloth as PNG"), spots).all(color => color.a == 255)
}

test "with no panel, faded cloth downloads partly clear, and with nothing of the setting" {
  set_time_limit(2m)
  tab = open_with_panel()
  slide_to(tab, "Opacity", 50)
  tab.click("Remove panel")
  png = download(tab, "Cloth as PNG")
  expect size_of(png) == (2000, 1500)

  // The others are on the rod and on the wall's shadow.
  [cloth, rod, shadow] = pixels_in(png, [(820, 600), (820, 366), (1000, 1220)]) else panic("three")
  expect (cloth.a - 128).abs() <= 3 and is_red(cloth) and rod.a == 0 and shadow.a == 0
  expect download_svg(tab).opacity() == 0.5
}

test "the whole picture's PNG has all that's on the page" {
  set_time_limit(2m)
  tab = open_page()
  tab.click("Pause")
  tab.type("Repeats", "4")
  slide_to(tab, "Opacity", each(100, 35))

  // These are the wall, the tub, the rod, the bather's shin and the cloth.
  spots = [(30, 330), (500, 735), (80, 62), (722, 655), (160, 200), (330, 200)]
  saved = colors_in(download(tab, "Whole picture"), spots)
  expect_near(saved, colors_at(tab, spots), tolerance: sampling_error)
}
