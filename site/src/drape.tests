import ./helpers { level_rail, looping_hem, pleated_hem }
import ./point { Point }

fn order(hem: [Point], viewpoint: Viewpoint, turned: [Int] = []) -> List<Int> {
  Drape(Cloth(level_rail, hem), viewpoint, turned, 8).layers.map(layer => layer.number)
}

test "the layer with the highest hem is in front from below, and behind from above" {
  expect order(pleated_hem, :below) == [0, 1, 2]
  expect order(pleated_hem, :above) == [2, 1, 0]
}

test "turning a fold swaps the layers at both of its turns, and at no other" {
  cloth = Cloth(level_rail, looping_hem(3, 60.0))
  expect Drape(cloth, :below, [], 8).fronts
    == [:later, :earlier, :later, :earlier, :later, :earlier]
  expect Drape(cloth, :below, [1], 8).fronts
    == [:later, :earlier, :earlier, :later, :later, :earlier]
}

test "a hem that begins by doubling back begins with fold 0" {
  hooked = [
    Point { x: 300.0, y: 560.0 },
    Point { x: 200.0, y: 590.0 },
    Point { x: 300.0, y: 620.0 },
    Point { x: 800.0, y: 620.0 },
  ]
  expect order(hooked, :below) == [1, 0]
  expect order(hooked, :below, turned: [0]) == [0, 1]
}
