// The lines that someone draws, in whole pixels of the picture.
import json { Json }
import ./line
import ./point { Point, at }
import ./shapes { pixels_across, pixels_down }

pub const most_spots = 1500

// A pen that has moved less than this hasn't said anything new.
const least_step = 3.0

pub data Spot { x: Int, y: Int } where 0 <= x <= pixels_across and 0 <= y <= pixels_down
pub Spot is Json

pub type Stroke = List<Spot> where 2 <= it.size <= most_spots

// A pen that leaves the picture draws along its edge.
pub fn spot_near(point: Point) -> Spot {
  Spot {
    x: point.x.round().to_int_clamped(0, pixels_across),
    y: point.y.round().to_int_clamped(0, pixels_down),
  }
}

pub fn Spot.point(self) -> Point { at(F64(@x), F64(@y)) }

pub fn points_of(spots: [Spot]) -> List<Point> { spots.map(spot => spot.point()) }

// Adds to a line that's being drawn. One that's full gives up its most crowded spot for each new
// one, so that it's thinned evenly, and no stretch of it loses its loops.
pub fn extend(edit spots: List<Spot>, spot: Spot) {
  claim if old spots.size <= most_spots { spots.size <= most_spots }

  if spots.last() is some(last) and last.point().distance_to(spot.point()) < least_step { return }
  spots.push(spot)
  if spots.size > most_spots { spots.remove(most_crowded(spots)) }
}

// The place of the spot that's nearest to its two neighbors. It's never at an end.
fn most_crowded(spots: [Spot]) -> Int {
  gaps = line.steps(points_of(spots)).map(step => step.length())
  List.filled_by(spots.size - 2, i => i + 1).min_by(i => gaps[i - 1] + gaps[i])
    else panic("a full line has a middle")
}
