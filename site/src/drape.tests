import ./line
import ./helpers { level_rail, looping_hem, pleated_hem }
import ./point { Point, at }

fn order(hem: [Point], viewpoint: Viewpoint, turned: [Int] = []) -> List<Int> {
  Drape(Cloth(level_rail, hem), viewpoint, turned, 8).layers.map(layer => layer.number)
}

test "the layer with the highest hem is in front from below, and behind from above" {
  expect order(pleated_hem, :below) == [0, 1, 2]
  expect order(pleated_hem, :above) == [2, 1, 0]
}

test "turning a fold swaps the layers at both of its turns, and at no other" {
  cloth = Cloth(level_rail, looping_hem(3, 60.0))
  expect Drape(cloth, :below, [], 8).fronts
    == [:later, :earlier, :later, :earlier, :later, :earlier]
  expect Drape(cloth, :below, [1], 8).fronts
    == [:later, :earlier, :earlier, :later, :later, :earlier]
}

test "a hem that begins by doubling back begins with fold 0" {
  hooked = [
    Point { x: 300.0, y: 560.0 },
    Point { x: 200.0, y: 590.0 },
    Point { x: 300.0, y: 620.0 },
    Point { x: 800.0, y: 620.0 },
  ]
  expect order(hooked, :below) == [1, 0]
  expect order(hooked, :below, turned: [0]) == [0, 1]
}

test "a thin pleat on a sloping hem has the higher layer in front at both turns" {
  turn = 520.0 + 10.0 * F64(each(0..8))
  level = [at(200.0, 0.0), at(turn, 0.0), at(380.0, -8.0), at(800.0, -24.0)]
  hem = line.respaced(level.map(it => at(it.x, 220.0 + it.y + 0.6 * it.x)), 240)
  expect order(hem, :below) == [0, 1, 2]
}

// A box pleat whose tucks overlap. From the lowest hem to the highest, its layers are 0, 1, 4,
// 3, 2.
const deep_box_pleat = [
  at(200.0, 680.0), at(540.0, 680.0), at(560.0, 660.0), at(540.0, 640.0), at(320.0, 640.0),
  at(290.0, 560.0), at(320.0, 480.0), at(680.0, 480.0), at(700.0, 505.0), at(680.0, 530.0),
  at(420.0, 530.0), at(400.0, 560.0), at(420.0, 590.0), at(800.0, 590.0),
]

test "one tuck of a box pleat doesn't pass through the other" {
  expect order(deep_box_pleat, :below) == [0, 1, 4, 3, 2]
  expect order(deep_box_pleat, :above) == [2, 3, 4, 1, 0]
}
