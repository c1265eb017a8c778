// The lines that someone draws, in whole pixels of the picture.
import json { Json }
import ./point { Point, at }

pub const most_spots = 1500

// A pen that has moved less than this hasn't said anything new.
const least_step = 3.0

pub data Spot { x: Int, y: Int } where 0 <= x <= 1000 and 0 <= y <= 750
pub Spot is Json

pub type Stroke = List<Spot> where 2 <= it.size <= most_spots

// A pen that leaves the picture draws along its edge.
pub fn spot_near(point: Point) -> Spot {
  Spot { x: point.x.round().to_int_clamped(0, 1000), y: point.y.round().to_int_clamped(0, 750) }
}

pub fn Spot.point(self) -> Point { at(F64(@x), F64(@y)) }

pub fn points_of(spots: [Spot]) -> List<Point> { spots.map(spot => spot.point()) }

// Adds to a line that's being drawn. One that grows too long loses every other spot, and goes on.
pub fn extend(edit spots: List<Spot>, spot: Spot) {
  claim if old spots.size <= most_spots { spots.size <= most_spots }

  if spots.last() is some(last) and last.point().distance_to(spot.point()) < least_step { return }
  if spots.size >= most_spots {
    thinned = List.filled_by(spots.size / 2, i => spots[2 * i])
    spots = thinned
  }

  spots.push(spot)
}
