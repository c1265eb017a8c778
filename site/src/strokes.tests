import math { tau }
import ./cloth { Cloth }
import ./helpers { level_rail }

test "a pen that leaves the picture stays on its edge" {
  expect spot_near(at(-40.0, 900.0)) == Spot { x: 0, y: 750 }
}

test "a pen that has hardly moved adds nothing" {
  var spots = List<Spot>()
  for x in [10, 11, 12, 13] { extend(edit spots, Spot { x, y: 5 }) }
  expect spots.map(spot => spot.x) == [10, 13]
}

test "an endless scribble keeps its start and follows the pen" {
  var spots = List<Spot>()
  for i in 0..5000 { extend(edit spots, Spot { x: i % 200 * 5, y: i / 200 }) }
  expect spots.size <= most_spots
  expect spots.first() == Spot { x: 0, y: 0 } and spots.last() == Spot { x: 995, y: 24 }
}

type Loops = Int where 12 <= it <= 100
type Radius = Int where 25 <= it <= 50
type MovesInALoop = Int where 16 <= it <= 300

fn folds_drawn(loops: Loops, radius: Radius, moves: MovesInALoop) -> Int {
  var spots = List<Spot>()
  for step in 0..=loops * moves {
    share = F64(step) / F64(loops * moves)
    angle = share * F64(loops) * tau
    middle = at(150.0 + 700.0 * share, 600.0)
    extend(edit spots, spot_near(middle + at(angle.sin(), angle.cos()) * F64(radius)))
  }

  Cloth(level_rail, points_of(spots)).fold_count()
}

test "each loop is a fold, however long the hem and however often the pen is heard from" (
  loops: Loops,
  radius: Radius,
  moves: MovesInALoop,
) {
  set_time_limit(2m)
  expect folds_drawn(loops, radius, moves) == loops
}

test "a hem that's far too long to keep whole keeps its first loops too" {
  expect folds_drawn(100, 50, 300) == 100
}
