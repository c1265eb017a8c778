test "a pen that leaves the picture stays on its edge" {
  expect spot_near(at(-40.0, 900.0)) == Spot { x: 0, y: 750 }
}

test "a pen that has hardly moved adds nothing" {
  var spots = List<Spot>()
  for x in [10, 11, 12, 13] { extend(edit spots, Spot { x, y: 5 }) }
  expect spots.map(spot => spot.x) == [10, 13]
}

test "an endless scribble keeps its start and follows the pen" {
  var spots = List<Spot>()
  for i in 0..5000 { extend(edit spots, Spot { x: i % 200 * 5, y: i / 200 }) }
  expect spots.size <= most_spots
  expect spots.first() == Spot { x: 0, y: 0 } and spots.last() == Spot { x: 995, y: 24 }
}
