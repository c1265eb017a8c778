import test_tabs { becomes_true, wait }
import ./gestures { open_page, open_with_hem, straight_hem }

with test_tabs

test "the picture and the cloth download as large PNGs" {
  set_time_limit(2m)
  tab = open_page()
  tab.click("Pause")
  tab.click("Whole picture")
  tab.click("Cloth as PNG")
  expect becomes_true(10s, () => tab.downloads().size == 2)
  files = tab.downloads()
  expect files.map(file => file.name) == ["drapery.png", "cloth.png"]

  // A PNG gives its width and height just after its signature.
  expect files.all(file => file.body.be32(16) == 2000 and file.body.be32(20) == 1500)
  expect files[1].body.size < files[0].body.size
}

test "the SVG has the stripes that are on the page, and no paper" {
  tab = open_with_hem(straight_hem)
  tab.click("Pause")
  tab.type("Repeats", "4")
  tab.click("Cloth as SVG")
  wait(200ms)
  text = tab.downloads()[0].text()
  [stripes] =
    text.lines().filter(line => line.contains("#e8503a")) else panic("one layer has one print")
  expect stripes.bytes.count(byte => byte == 'M') == 4 and not text.contains("#fbf5e6")
}

test "there's nothing to download from a blank page" {
  tab = open_page()
  tab.click("Blank page")
  expect tab.is_disabled("Whole picture") and tab.is_disabled("Cloth as SVG")
}

test "the SVG catches the cloth in its pose" {
  set_time_limit(2m)
  tab = open_page()
  wait(3400ms)
  tab.click("Cloth as SVG")
  wait(200ms)

  // At rest the curtain ends before 630, and this gust carries it to the leg at 725.
  outlines = tab.downloads()[0].text().lines()[1]
  xs = outlines.split(' ').list().filter_map(pair => pair.cut(',').0.to_float())
  expect (xs.max() else 0.0).is_near(725.0, 30.0)
}
