import ./helpers { Jot, level_hem, level_rail, scribble }
import ./weave { Thread, whole_cloth }

fn columns(dots: [List<Point>]) -> List<Int> {
  Set.of(dots.map(dot => dot[6].x.round().to_int_clamped())).keys().sorted()
}

test "there's a column of dots in the middle of each stripe" {
  dots = Repeat(Cloth(level_rail, level_hem), 4).dots_on(whole_cloth)
  expect columns(dots) == [90, 270, 450, 630]
}

test "a dot on a turn is cut there, and each layer gets its half" {
  repeat = Repeat(Cloth(level_rail, level_hem), 4)
  left = repeat.dots_on(Strip { first: 0, last: 90 })
  right = repeat.dots_on(Strip { first: 90, last: 180 })
  expect left.size == right.size
  expect line.extent(left[0]) == (36.0, 90.0) and line.extent(right[0]) == (90.0, 144.0)
}

test "a turn near a dot's edge leaves that edge on the other layer" {
  repeat = Repeat(Cloth(level_rail, level_hem), 4)
  turn: Thread = each(40, 140)
  left = repeat.dots_on(Strip { first: 0, last: turn })
  right = repeat.dots_on(Strip { first: turn, last: 180 })
  expect line.extent(left[0]) == (36.0, F64(turn)) and line.extent(right[0]) == (F64(turn), 144.0)
}

test "a band crosses its whole layer, and no more" {
  bands = Repeat(Cloth(level_rail, level_hem), 10).bands_on(Strip { first: 100, last: 205 })
  expect bands.size == 9
  expect bands.all(band => line.extent(band) == (100.0, 205.0))
}

test "a short valance has all of its columns of dots" {
  valance = Cloth(level_rail, [at(200.0, 200.0), at(800.0, 200.0)])
  expect columns(Repeat(valance, 4).dots_on(whole_cloth)) == [90, 270, 450, 630]
}

// A mark that's past the hem is flattened against it.
fn is_on_the_cloth(mark: [Point]) -> Bool { mark.any(spot => spot.y < F64(hem_row)) }

test "any cloth shows a dot in every column, and a band across its checks" (
  a: Jot,
  b: Jot,
  hem: [Jot],
  count: StripeCount,
) {
  repeat = Repeat(Cloth(level_rail, scribble(a, b, hem)), count)
  expect columns(repeat.dots_on(whole_cloth).filter(dot => is_on_the_cloth(dot))).size == count
  expect repeat.bands_on(whole_cloth).any(band => is_on_the_cloth(band))
}
