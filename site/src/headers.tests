import ./sample_panels { flat_png, turned_jpeg }

test "a PNG and a JPEG are known by their bytes, and give their longer side" {
  for (file, side) in [(flat_png(5001, 10), 5001), (flat_png(3, 70), 70), (turned_jpeg, 1500)] {
    expect is_png_or_jpeg(file[..signature_size]) and longer_side(file) == side
  }
}

test "other pictures and texts are neither" {
  expect not is_png_or_jpeg(each("", "GIF89a", "RIFF0000WEBP", "<svg></svg>", "BM", "PNG"))
}

test "a file that ends before its size has none" {
  expect longer_side(flat_png(10, 10)[..each(0..24)]) is none
  expect longer_side(turned_jpeg[..each(0..60)]) is none
}
