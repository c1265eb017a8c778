import random
import ./frame { Frame }
import ./helpers { level_rail, looping_hem, pleated_hem, winding }
import ./line
import ./point { Point, at }
import ./pose { Pose }
import ./sway { Sway }
import ./weave { hem_row }

fn order(hem: [Point], viewpoint: Viewpoint, turned: [Int] = []) -> List<Int> {
  Drape(Cloth(level_rail, hem), viewpoint, turned, 8).layers.map(layer => layer.number)
}

test "the layer with the highest hem is in front from below, and behind from above" {
  expect order(pleated_hem, :below) == [0, 1, 2]
  expect order(pleated_hem, :above) == [2, 1, 0]
}

test "turning a fold swaps the layers at both of its turns, and at no other" {
  cloth = Cloth(level_rail, looping_hem(3, 60.0))
  expect Drape(cloth, :below, [], 8).fronts
    == [:later, :earlier, :later, :earlier, :later, :earlier]
  expect Drape(cloth, :below, [1], 8).fronts
    == [:later, :earlier, :earlier, :later, :later, :earlier]
}

test "a hem that begins by doubling back begins with fold 0" {
  hooked = [
    Point { x: 300.0, y: 560.0 },
    Point { x: 200.0, y: 590.0 },
    Point { x: 300.0, y: 620.0 },
    Point { x: 800.0, y: 620.0 },
  ]
  expect order(hooked, :below) == [1, 0]
  expect order(hooked, :below, turned: [0]) == [0, 1]
}

test "a thin pleat on a sloping hem has the higher layer in front at both turns" {
  turn = 520.0 + 10.0 * F64(each(0..8))
  level = [at(200.0, 0.0), at(turn, 0.0), at(380.0, -8.0), at(800.0, -24.0)]
  hem = line.respaced(level.map(it => at(it.x, 220.0 + it.y + 0.6 * it.x)), 240)
  expect order(hem, :below) == [0, 1, 2]
}

// A box pleat whose tucks overlap. From the lowest hem to the highest, its layers are 0, 1, 4,
// 3, 2.
const deep_box_pleat = [
  at(200.0, 680.0), at(540.0, 680.0), at(560.0, 660.0), at(540.0, 640.0), at(320.0, 640.0),
  at(290.0, 560.0), at(320.0, 480.0), at(680.0, 480.0), at(700.0, 505.0), at(680.0, 530.0),
  at(420.0, 530.0), at(400.0, 560.0), at(420.0, 590.0), at(800.0, 590.0),
]

test "one tuck of a box pleat doesn't pass through the other" {
  expect order(deep_box_pleat, :below) == [0, 1, 4, 3, 2]
  expect order(deep_box_pleat, :above) == [2, 3, 4, 1, 0]
}

test "a turned fold goes the other way round, and the layers under it stay there" {
  expect order(deep_box_pleat, :below, turned: [1]) == [0, 1, 2, 3, 4]
}

test "where the hem crosses itself, each loop laps over the one before" {
  expect order(looping_hem(3, 60.0), :below) == [0, 2, 4, 6, 1, 3, 5]
}

// A walk across a grid of 7 by 5 that never comes to the same place twice.
fn meander(seed: u64) -> List<(Int, Int)> {
  var rng = random.new(seed), path: List<(Int, Int)> = [(0, 2)], seen = Set.of(path)
  loop {
    (x, y) = path[path.size - 1]
    if (x, y) == (6, 2) { return path }
    var ways: List<(Int, Int)> = [(x + 1, y), (x - 1, y), (x, y + 1), (x, y - 1)]
    rng.shuffle(edit ways)
    if ways.first_where(it => 0 <= it.0 < 7 and 0 <= it.1 < 5 and not seen.has(it)) is some(next) {
      seen.add(next)
      path.push(next)
    } else {
      _ = path.pop()
    }
  }
}

type RowGap = Int where 5 <= it <= 40

test "from below, all of a hem that doesn't cross itself is in view" (
  seed: u64,
  gap: RowGap,
  slope: i8,
  viewpoint: Viewpoint,
) {
  set_time_limit(2m)
  corners = meander(seed).map(((x, y)) => {
    across = 100.0 * F64(x - 3)
    at(500.0 + across, 480.0 + F64((y - 2) * gap) + across * F64(slope) / 200.0)
  })

  cloth = Cloth(level_rail, line.respaced(corners, 1000))
  pose = Pose(cloth, Frame(cloth), Sway {})

  // From above, the same layers are seen in the opposite order.
  layers = Drape(cloth, viewpoint, [], 8).layers
  from_below = if viewpoint == :below { layers } else { layers.reversed() }
  outlines = from_below.map(layer => pose.outline(layer.strip))
  for i, layer in from_below {
    for thread in layer.strip.first..layer.strip.last by 3 {
      // Under a nearer layer by more than the width of its ink line.
      foot = pose.knot(thread, hem_row)
      around = [foot + at(-2.0, 2.0), foot + at(2.0, 2.0)]
      expect not outlines[i + 1..].any(it => around.all(point => winding(it, point) != 0))
    }
  }
}
