test "four stripes are spaced evenly" {
  expect stripes(4).map(it => (it.first, it.last))
    == [(45, 135), (225, 315), (405, 495), (585, 675)]
}

test "stripes are as wide as each other, to within a thread" (count: StripeCount) {
  widths = stripes(count).map(it => it.last - it.first)
  expect widths.all(width => (width - widths[0]).abs() <= 1)
}
