import ./cloth { Cloth }
import ./helpers { level_hem, level_rail, looping_hem, pleated_hem }

fn shades_of(hem: [Point], viewpoint: Viewpoint, angle: LightAngle) -> List<F64> {
  shades(Drape(Cloth(level_rail, hem), viewpoint, [], 8), angle)
}

test "flat cloth is lit evenly" {
  flat = shades_of(level_hem, :below, -30)
  expect flat.all(shade => shade.is_near(flat[0], 0.001))
}

test "the side of a wave that faces the light is the brighter" {
  // This hem is highest in the middle, so from below it bulges toward the viewer there.
  wave = looping_hem(1, 0.0)
  from_left = shades_of(wave, :below, -45)
  from_right = shades_of(wave, :below, 45)
  from_above = shades_of(wave, :above, -45)
  expect from_left[180] < from_left[540] and from_right[180] > from_right[540]
  expect from_above[180] > from_above[540]
}

test "the inside of a pleat is darker than the layer over it" {
  pleat = shades_of(pleated_hem, :below, 0)
  expect pleat[300] > pleat[600] + 0.2
}

test "bands stop at the edges of their strip" {
  bands = bands_in(Strip { first: 5, last: 30 }, thread => thread % 20 < 12)
  expect bands == [Strip { first: 5, last: 12 }, Strip { first: 20, last: 30 }]
}
