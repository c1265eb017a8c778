// Pictures for the tests to open as panels, and the steps that open them.
import crc
import gzip
import test_tabs { BrowserTab, TestColor, becomes_true, role, wait }
import ./gestures { draw, open_page, plain_hem, plain_rail }
import ./stored { saved_sketch }

pub const green = TestColor { r: 40, g: 170, b: 80, a: 255 }
pub const blue = TestColor { r: 50, g: 90, b: 220, a: 255 }
pub const yellow = TestColor { r: 240, g: 220, b: 60, a: 255 }
pub const gray = TestColor { r: 128, g: 128, b: 128, a: 255 }

// It's 1,000 by 1,500, in four flat quarters: green and blue above, and yellow and gray below.
pub const test_panel: [u8] = embed "test_panel.png"

// It's 5,000 by 5,000, and gray.
pub const largest_panel: [u8] = embed "largest_panel.png"

// It's stored as 1,500 by 1,000, and marked as turned by a quarter. Upright, it's the test panel.
pub const turned_jpeg: [u8] = embed "turned_panel.jpg"

// A PNG with a byte for each pixel, which picks one of the colors.
pub fn png_of(
  colors: [TestColor],
  width: Int,
  height: Int,
  row_at: fn(Int) -> List<u8>,
) -> List<u8> {
  var header = List<u8>(), rows = List<u8>()
  header.put_be32(u32(width))
  header.put_be32(u32(height))
  header.extend([8, 3, 0, 0, 0])
  for y in 0..height {
    rows.push(0)
    rows.append(row_at(y))
  }

  var file: List<u8> = [0x89, 'P', 'N', 'G', 0x0d, 0x0a, 0x1a, 0x0a]
  add_chunk(edit file, "IHDR", header)
  add_chunk(edit file, "PLTE", colors.flat_map(it => [u8(it.r), u8(it.g), u8(it.b)]))
  add_chunk(edit file, "tRNS", colors.map(it => u8(it.a)))
  add_chunk(edit file, "IDAT", gzip.compress(rows, format: :zlib))
  add_chunk(edit file, "IEND", [])
  file
}

fn add_chunk(edit file: List<u8>, kind: Str, body: [u8]) {
  file.put_be32(u32(body.size))
  file.extend(kind)
  file.extend(body)
  file.put_be32(crc.crc32(crc.crc32(0, kind), body))
}

pub fn flat_png(width: Int, height: Int, color: TestColor = gray) -> List<u8> {
  png_of([color], width, height, _ => List.filled(width, u8(0)))
}

pub fn choose(tab: BrowserTab, file: [u8]) {
  tab.add_file("panel.png", "image/png", file)
  tab.type("Open panel", "panel.png")
}

pub fn open_panel(tab: BrowserTab, file: [u8]) {
  earlier = saved_sketch(tab).panel
  choose(tab, file)
  expect becomes_true(10s, () => saved_sketch(tab).panel != earlier)
  wait(200ms)
}

// The plain drawing, on a panel. It's paused, so that the cloth doesn't swing.
pub fn open_with_panel(file: [u8] = test_panel) -> BrowserTab {
  tab = open_page()
  tab.click("Pause")
  tab.click("Blank page")
  open_panel(tab, file)
  draw(tab, plain_rail)
  draw(tab, plain_hem)
  wait(200ms)
  tab
}

pub fn drag_panel(tab: BrowserTab, path: [(Int, Int)]) {
  tab.click(role(:button, "Panel"))
  draw(tab, path)
  wait(200ms)
}

// That cloth behind two outlines, which overlap and go round in opposite ways.
pub fn open_with_outlines() -> BrowserTab {
  tab = open_with_panel()
  tab.click("In front")
  draw(tab, [(450, 300), (550, 300), (550, 700), (450, 700)])
  draw(tab, [(500, 450), (500, 550), (650, 550), (650, 450)])
  wait(200ms)
  tab
}

pub fn is_on_panel(color: TestColor) -> Bool { [green, blue, yellow, gray].has(color) }
