import ./cloth { Cloth }
import ./drape { Viewpoint }
import ./frame { Frame }
import ./helpers { level_hem, level_rail, pleated_hem }
import ./sway { Sway }

fn hidden_in(hem: [Point], viewpoint: Viewpoint) -> List<Point> {
  cloth = Cloth(level_rail, hem)
  hidden_points(Drape(cloth, viewpoint, [], 8), Pose(cloth, Frame(cloth), Sway {}), 8.0)
}

test "flat cloth hides nothing" { expect hidden_in(level_hem, :below).is_empty() }

test "from below, a pleat hides only its back edge, down to the front layer's hem" {
  hidden = hidden_in(pleated_hem, :below)
  expect hidden.size > 40 and hidden.all(point => point.x > 490.0 and point.y < 545.0)
}

test "from above, a pleat hides the hem's way back too" {
  hidden = hidden_in(pleated_hem, :above)
  expect hidden.any(point => point.distance_to(Point { x: 500.0, y: 580.0 }) < 8.0)
  expect hidden.all(point => 390.0 < point.x < 605.0)
}
