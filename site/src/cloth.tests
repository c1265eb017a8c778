import ./helpers { Jot, level_hem, level_rail, looping_hem, pleated_hem, scribble }

test "the cloth's corners are the ends of the two lines" {
  cloth = Cloth(level_rail, pleated_hem)
  (first, last) = (cloth.fibers[0], cloth.fibers[last_thread])
  expect first.top.distance_to(at(200.0, 100.0)) < 0.01
    and first.foot.distance_to(at(200.0, 620.0)) < 0.01
  expect last.top.distance_to(at(800.0, 100.0)) < 0.01
    and last.foot.distance_to(at(800.0, 540.0)) < 0.01
}

test "each loop is one fold" {
  expect Cloth(level_rail, looping_hem(each(1..=6), 5.0)).fold_count() == 0
  count = each(3..=8)
  expect Cloth(level_rail, looping_hem(count, 60.0)).fold_count() == count
}

test "a drawn hem that slips back by five pixels has no fold, and one of six has" {
  // It slips back during a long climb, since smoothing would shrink a tight loop.
  (slip, folds) = each((5.0, 0), (6.0, 1))
  corners = [at(200.0, 650.0), at(500.0 + slip, 650.0), at(500.0, 450.0), at(800.0, 450.0)]
  expect Cloth(level_rail, line.respaced(corners, 400)).fold_count() == folds
}

test "a pleat turns where the hem does, and closes up at the rail" {
  cloth = Cloth(level_rail, pleated_hem)
  tucked = cloth.runs[1].strip
  (start, end) = (cloth.fibers[tucked.first], cloth.fibers[tucked.last])
  expect start.foot.distance_to(at(600.0, 600.0)) < 6.0
    and end.foot.distance_to(at(400.0, 560.0)) < 6.0
  expect 0.0 < end.top.x - start.top.x < 10.0
}

test "it doesn't matter which way either line was drawn" {
  forward = Cloth(level_rail, pleated_hem)
  expect Cloth(level_rail.reversed(), pleated_hem) == forward
  expect Cloth(level_rail, pleated_hem.reversed()) == forward
}

test "a hook at the start of the rail is left out" {
  rail = tidy_rail([at(230.0, 90.0), at(200.0, 100.0), at(500.0, 100.0), at(800.0, 100.0)])
  expect rail.all(point => point.y.is_near(100.0, 0.01))
}

test "where a rail doubles back, only its first pass counts" {
  rail = tidy_rail([at(200.0, 100.0), at(600.0, 100.0), at(400.0, 200.0), at(800.0, 200.0)])
  expect line.steps(rail).all(step => step.x > 0.0)
  expect rail_height(rail, 480.0).is_near(100.0, 1.0)
}

test "a rail that's sketched back and forth is as wide as it was drawn" {
  rail = tidy_rail([at(210.0, 100.0), at(800.0, 100.0), at(200.0, 110.0), at(215.0, 112.0)])
  expect line.width(rail).is_near(600.0, 0.01)
}

test "a rail that's drawn leftward keeps its first pass too" {
  rail = tidy_rail([at(800.0, 100.0), at(400.0, 100.0), at(600.0, 200.0), at(200.0, 200.0)])
  expect rail_height(rail, 520.0).is_near(100.0, 1.0)
}

test "any rail reaches as far each way as the pen did, and is the same in a mirror" (
  a: Jot,
  b: Jot,
  rest: [Jot],
) {
  drawn = scribble(a, b, rest)
  rail = tidy_rail(drawn)
  (left, right) = line.extent(drawn)
  expect rail[0].x.is_near(left, 0.01) and rail[rail.size - 1].x.is_near(right, 0.01)

  in_mirror = tidy_rail(drawn.map(point => at(-point.x, point.y))).reversed()
  for i, point in in_mirror { expect at(-point.x, point.y).distance_to(rail[i]) < 0.01 }
}

test "a hem that strays above the rail is brought back under it" {
  cloth = Cloth(level_rail, [at(200.0, 600.0), at(500.0, 20.0), at(800.0, 600.0)])
  expect cloth.fibers.all(fiber => fiber.foot.y > 115.0)
}

test "a straight hem under the high end of a sloping rail has no fold" {
  cloth = Cloth([at(200.0, 100.0), at(800.0, 600.0)], [at(100.0, 260.0), at(300.0, 260.0)])
  expect cloth.fold_count() == 0
  expect cloth.fibers[last_thread].foot.y > 600.0
}

test "any two scribbles hang with their threads in order" (
  a: Jot,
  b: Jot,
  rail: [Jot],
  hem: [Jot],
) {
  fibers = Cloth(scribble(a, b, rail), scribble(b, a, hem)).fibers
  for thread in 1..=last_thread {
    expect fibers[thread].along_rail > fibers[thread - 1].along_rail
    expect fibers[thread].top.length().is_finite() and fibers[thread].foot.length().is_finite()
  }
}
