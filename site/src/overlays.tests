// These lay each download over the panel, and look for the cloth where the page showed it.
import test_tabs { BrowserTab, TestColor, wait }
import ./colors { colors_at, expect_near, is_paper, rgb }
import ./downloaded { download, download_svg }
import ./gestures { draw, slide_to }
import ./sample_panels {
  drag_panel, gray, green, is_on_panel, largest_panel, open_with_outlines, open_with_panel, png_of,
  turned_jpeg,
}
import ./saved_png { pixels_in, size_of }

with test_tabs

// All three downloads are the test panel's size, and have cloth at just the first of these spots.
fn expect_cloth(tab: BrowserTab, on_cloth: [(Int, Int)], off_cloth: [(Int, Int)]) {
  spots = on_cloth + off_cloth
  wanted = List.filled_by(spots.size, i => i < on_cloth.size)
  (whole, cloth) = (download(tab, "Whole picture"), download(tab, "Cloth as PNG"))
  svg = download_svg(tab)
  expect size_of(whole) == (1000, 1500) and size_of(cloth) == (1000, 1500)
  expect svg.text.contains(`width="1000" height="1500" viewBox="0 0 1000 1500"`)
  expect pixels_in(whole, spots).map(color => not is_on_panel(color)) == wanted
  expect pixels_in(cloth, spots).map(color => color.a) == wanted.map(it => if it { 255 } else { 0 })
  expect svg.has_cloth_at(spots) == wanted and not svg.text.contains("<image")
}

// Spots that are this far inside two opposite corners of a box, along each side.
fn inside(from: (Int, Int), to: (Int, Int), depth: Int) -> List<(Int, Int)> {
  [
    (from.0 + depth, from.1 + 20),
    (from.0 + 20, from.1 + depth),
    (to.0 - depth, to.1 - 20),
    (to.0 - 20, to.1 - depth),
  ]
}

test "the downloads cover the whole panel, with the cloth where the page has it" {
  set_time_limit(2m)
  from = (100, 400)
  to = (900, 1200)
  expect_cloth(open_with_panel(), inside(from, to, 2), inside(from, to, -4) + [(50, 100)])
}

test "the downloads still cover the whole panel after a zoom and a drag" {
  set_time_limit(2m)
  tab = open_with_panel()
  slide_to(tab, "Zoom", 200)
  drag_panel(tab, [(500, 400), (600, 300)])
  from = (200, 675)
  to = (600, 1075)
  expect_cloth(tab, inside(from, to, 2), inside(from, to, -4))
}

test "the downloads have no cloth inside the outlines, and none of their lines" {
  set_time_limit(2m)
  on_cloth = [(300, 1000), (397, 700), (803, 1000)]
  off_cloth = [(550, 1000), (700, 1000), (403, 700), (797, 1000), (400, 1300)]
  expect_cloth(open_with_outlines(), on_cloth, off_cloth)
}

test "the downloads have the outlines where a zoom has taken them, and cut the cloth at the edge" {
  set_time_limit(2m)
  tab = open_with_outlines()
  slide_to(tab, "Zoom", 200)
  drag_panel(tab, [(500, 400), (900, 400)])

  // The panel now begins at (400, -375), and the cloth is left of the outlines.
  expect_cloth(tab, [(0, 700), (297, 700)], [(304, 700), (999, 700), (0, 570)])
  drag_panel(tab, [(900, 400), (500, 400)])
  expect_cloth(tab, [(397, 700), (650, 897)], [(403, 700), (650, 903)])
}

const square: List<(Int, Int)> = [(350, 250), (650, 250), (650, 550), (350, 550)]

fn open_with_outline(outline: [(Int, Int)]) -> BrowserTab {
  tab = open_with_panel()
  expect_near(colors_at(tab, [(490, 340)]), [rgb(224, 76, 57)])
  tab.click("In front")
  draw(tab, outline)
  wait(200ms)
  tab
}

test "a second lap the other way round leaves no cloth inside an outline" {
  set_time_limit(2m)
  second_lap: List<(Int, Int)> = each(
    [(350, 550), (650, 550), (650, 250), (350, 250)],
    [(410, 300), (410, 500), (590, 500), (590, 300), (410, 300)],
  )
  tab = open_with_outline(square + [(350, 250)] + second_lap)
  expect colors_at(tab, [(490, 340)]) == [green]
  expect pixels_in(download(tab, "Whole picture"), [(480, 680)]) == [green]
  expect_cloth(tab, [(197, 680), (803, 680)], [(480, 680), (203, 680), (797, 680)])
}

test "a bay that's open to the outside keeps its cloth" {
  set_time_limit(2m)
  tab = open_with_outline(square + [(350, 500), (550, 500), (550, 290), (350, 290)])
  expect colors_at(tab, [(490, 270)]) == [green]
  expect_near(colors_at(tab, [(490, 340)]), [rgb(224, 76, 57)])
  expect_cloth(tab, [(480, 680)], [(480, 540)])
}

test "away from the cloth, Whole picture has the panel's own pixels, and no paper" {
  set_time_limit(2m)
  colors = [green, TestColor { r: 255, a: 255 }, TestColor { a: 255 }, TestColor {}, gray]
  (width, height) = each((301, 173), (97, 211))
  speckled = png_of(colors, width, height, y => List.filled_by(width, x => u8((x * x + 2 * y) % 5)))
  tab = open_with_panel(speckled)
  slide_to(tab, "Zoom", 737)
  drag_panel(tab, [(500, 400), (463, 411)])
  spots = List.filled_by(width * height, i => (i % width, i / width))
  cloth = pixels_in(download(tab, "Cloth as PNG"), spots)
  whole = pixels_in(download(tab, "Whole picture"), spots)
  expect 100 < cloth.count(color => color.a > 0) < spots.size / 10
  for i, (x, y) in spots {
    if cloth[i].a == 0 { expect whole[i] == colors[(x * x + 2 * y) % 5] }
  }
}

test "all three downloads have the page's opacity, and are clear inside an outline" {
  set_time_limit(2m)
  tab = open_with_panel()
  slide_to(tab, "Opacity", 50)
  tab.click("In front")
  draw(tab, [(450, 300), (550, 300), (550, 700), (450, 700)])
  spots = [(320, 600), (340, 600), (50, 100), (550, 1000)]
  whole = pixels_in(download(tab, "Whole picture"), spots)
  expect_near(whole[..2], [rgb(132, 123, 69), rgb(143, 202, 149)])
  expect whole[2..] == [green, gray]
  cloth = pixels_in(download(tab, "Cloth as PNG"), spots)
  expect_near(cloth[..2], [rgb(224, 76, 57, a: 128), rgb(246, 234, 217, a: 128)])
  expect cloth[2..].all(color => color.a == 0)
  svg = download_svg(tab)
  expect svg.opacity() == 0.5 and not svg.text.contains("<image")
  expect svg.has_cloth_at(spots) == [true, true, false, false]
}

test "cloth fades all over a download, however far the page is zoomed in" {
  set_time_limit(2m)
  tab = open_with_panel()
  slide_to(tab, "Zoom", 200)
  drag_panel(tab, [(500, 700), (500, 100)])
  slide_to(tab, "Opacity", 20)

  // The panel now begins at (0, -975), so the cloth's hem is past its foot.
  cloth = pixels_in(download(tab, "Cloth as PNG"), [(310, 1185), (690, 1499), (500, 1100)])
  expect cloth.map(color => color.a) == [51, 51, 0]
}

test "a turned photo's downloads are upright" {
  set_time_limit(2m)
  whole = download(open_with_panel(turned_jpeg), "Whole picture")
  expect size_of(whole) == (1000, 1500)
  expect pixels_in(whole, [(50, 100), (950, 100)]).map(color => color.g > color.b) == [true, false]
}

test "the largest panel is taken, and gives downloads of its size" {
  set_time_limit(3m)
  tab = open_with_panel(largest_panel)
  expect colors_at(tab, [(122, 375), (128, 375), (872, 375), (878, 375)]).map(is_paper)
    == [true, false, false, true]
  for button in ["Whole picture", "Cloth as PNG"] {
    expect size_of(download(tab, button)) == (5000, 5000)
  }

  expect download_svg(tab).text.contains(`width="5000" height="5000"`)
}
