test "a slow machine paints fewer pixels, but only while the cloth moves" {
  var sharpness = Sharpness {}
  for _ in 0..8 { sharpness.note_frame(0.1) }
  sharpness.note_frame(0.016)
  expect sharpness.width(800, 2.0, true) == 800 and sharpness.width(800, 2.0, false) == 1600
}

test "a stutter now and then doesn't blur the picture" {
  var sharpness = Sharpness {}
  for frame in 0..100 {
    sharpness.note_frame(if frame % 3 == 0 { 0.1 } else { 0.016 })
  }

  expect sharpness.width(800, 2.0, true) == 1600 and sharpness.width(1500, 2.0, true) == 2000
}
