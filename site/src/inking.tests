import ./cloth { Cloth }
import ./helpers { level_hem, level_rail, looping_hem }
import ./point { Point }
import ./weave { whole_cloth }

fn crease_xs(hem: [Point]) -> List<F64> {
  drape = Drape(Cloth(level_rail, hem), :below, [], 8)
  creases_in(whole_cloth, lighting.hollows(drape)).map(thread => drape.cloth.fibers[thread].foot.x)
}

test "flat cloth has no crease" { expect crease_xs(level_hem).is_empty() }

test "a hem that only waves is creased between the waves" {
  xs = crease_xs(looping_hem(5, 0.0))
  expect xs.size == 4
  for i, x in xs { expect x.is_near(320.0 + 120.0 * F64(i), 8.0) }
}
