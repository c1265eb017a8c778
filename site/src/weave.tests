test "an outline goes down, along the hem, up, and back along the rail" {
  outline = Strip { first: 5, last: 8 }.outline()
  corners = [0, 20, 23, 43].map(i => (outline[i].thread, outline[i].row))
  expect corners == [(5, 0), (5, 20), (8, 20), (8, 0)]
  expect outline.size == 46
}

test "strips that only touch have no cloth in common" {
  strip = Strip { first: 10, last: 20 }
  expect strip.overlap(Strip { first: 20, last: 30 }) is none
  expect strip.overlap(Strip { first: 15, last: 30 }) == Strip { first: 15, last: 20 }
}
