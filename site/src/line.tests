import ./point { at }

const corner = [at(0.0, 0.0), at(30.0, 0.0), at(30.0, 10.0)]

test "respacing puts the points at even distances, round a corner too" {
  expect respaced(corner, 5)
    == [at(0.0, 0.0), at(10.0, 0.0), at(20.0, 0.0), at(30.0, 0.0), at(30.0, 10.0)]
}

test "a line that goes nowhere can be respaced" {
  spot = at(4.0, 5.0)
  expect respaced([spot, spot], 3) == [spot, spot, spot]
}

test "a share of the way along reaches both ends" {
  even = respaced(corner, 5)
  expect [0.0, 0.375, 1.0].map(share => point_along(even, share))
    == [corner[0], at(15.0, 0.0), corner[2]]
}

test "smoothing rounds a corner and keeps the ends" {
  expect smoothed(corner, 1) == [corner[0], at(22.5, 2.5), corner[2]]
}

test "a curve passes through the points that it was given" {
  curve = curve_through(corner, detail: 4)
  expect [curve[0], curve[4], curve[8]] == corner and curve.size == 9
}

test "averaging flattens a bump, and keeps a slope" {
  expect averaged([0.0, 0.0, 9.0, 0.0, 0.0]) == [0.0, 3.0, 3.0, 3.0, 0.0]
  expect averaged([1.0, 2.0, 3.0, 4.0], reach: 5) == [1.0, 2.0, 3.0, 4.0]
}
