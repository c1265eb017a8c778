// Reads back a PNG that a canvas has saved, which has four bytes for each pixel.
import gzip
import test_tabs { TestColor }

const signature_size = 8

// The colors at some spots, which are in the picture's own coordinates.
pub fn colors_in(png: [u8], spots: [(Int, Int)]) -> List<TestColor> {
  width = size_of(png).0
  pixels_in(png, spots.map(((x, y)) => (x * width / 1000, y * width / 1000)))
}

pub fn size_of(png: [u8]) -> (Int, Int) {
  (some(width), some(height)) = (png.be32(16), png.be32(20)) else panic("a PNG gives its size")
  (Int(width), Int(height))
}

// These spots are in the PNG's own pixels.
pub fn pixels_in(png: [u8], spots: [(Int, Int)]) -> List<TestColor> {
  expect png[24..26] == [8, 6]
  rows = rows_of(png, 4 * size_of(png).0)
  spots.map(((x, y)) => {
    pixel = rows[y][4 * x..]
    TestColor { r: pixel[0], g: pixel[1], b: pixel[2], a: pixel[3] }
  })
}

fn rows_of(png: [u8], row_size: Int) -> List<List<u8>> {
  var packed = List<u8>(), at = signature_size
  while png.be32(at) is some(size) {
    if png[at + 4..].starts_with("IDAT") { packed.extend(png[at + 8..at + 8 + size]) }
    at += size + 12
  }

  // Each row begins with the number of its filter, and then says how far off that filter guesses.
  var rows = List<List<u8>>(), above = List.filled(row_size, u8(0))
  for line in gzip.decompress(packed, format: :zlib).chunks(row_size + 1) {
    var row: List<u8> = line[1..]
    for i in 0..row_size {
      (left, corner) = if i < 4 { (0, 0) } else { (Int(row[i - 4]), Int(above[i - 4])) }
      row[i] = u8.wrap(guess(line[0], left, above[i], corner) + row[i])
    }

    rows.push(row)
    above = row
  }

  rows
}

fn guess(filter: u8, left: Int, above: Int, corner: Int) -> Int {
  match filter {
    0 => 0
    1 => left
    2 => above
    3 => (left + above) / 2
    else => [left, above, corner].min_by(it => (left + above - corner - it).abs()) else 0
  }
}
