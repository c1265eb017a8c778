// The draft, which draws the cloth toward the bather's leg, or with no bather blows it sideways.
import ./frame { Frame, last_rib, share_down }
import ./line
import ./point { Point, ease, mix }
import ./shapes { picture_width }

// The bather keeps this far from the cloth if there's room, and this far inside the picture.
const elbow_room = 90.0
const margin = 170.0

pub type Draft {
  pub readonly path: List<Point>,
  // It's 1 for a draft to the right, and -1 for one to the left.
  pub readonly heading: F64,
  // The x of the bather's nearer leg, if there's a bather.
  pub readonly leg: F64?,
  // The farthest that it can carry the cloth.
  reach: F64,
  // The y at which it makes the cloth belly out.
  height: F64,
}

// The bather stands where the stroke ends, or just past the cloth. A longer stroke blows harder.
pub fn Draft.new(stroke: [Point], frame: Frame, has_bather: Bool = true) -> Draft {
  claim (result.leg is not none) == has_bather
  claim result.heading == if stroke[stroke.size - 1].x >= stroke[0].x { 1.0 } else { -1.0 }

  path = line.smoothed(line.respaced(line.curve_through(stroke), 60), 6)
  end = stroke[stroke.size - 1].x
  is_rightward = end >= stroke[0].x
  leg = if is_rightward {
    max(end, frame.right + elbow_room)
  } else {
    min(end, frame.left - elbow_room)
  }

  Draft {
    path,
    heading: if is_rightward { 1.0 } else { -1.0 },
    leg: if has_bather { leg.clamp(margin, picture_width - margin) } else { none },
    reach: min(0.7 * line.length(path), 300.0),
    height: path.sum(point => point.y) / F64(path.size),
  }
}

// How far a leg is beyond the cloth at rest. It's below 0 if there was no room beside the cloth.
pub fn Draft.gap(self, frame: Frame, leg: F64) -> F64 {
  if @heading > 0.0 { leg - frame.right } else { frame.left - leg }
}

// How far a full gust moves one knot of the frame to the right.
pub fn Draft.pull(self, frame: Frame, rib: Int, row: Int) -> F64 {
  // It's never away from the leg, or past it.
  claim if @leg is some(leg) and result > 0.0 { result <= leg - frame.resting_at(rib, row).x }
  claim if @leg is some(leg) and result < 0.0 { result >= leg - frame.resting_at(rib, row).x }

  knot = frame.resting_at(rib, row)
  grip = @grip(knot, share_down(row))
  reach = min(@reach, 0.55 * frame.drop(rib))

  // The side of the cloth that's downwind goes farthest, which opens the folds behind it.
  nearness = F64(if @heading > 0.0 { rib } else { last_rib - rib }) / F64(last_rib)
  leg = @leg else return @heading * reach * mix(0.45, 0.75, nearness * nearness) * grip

  to_leg = leg - knot.x
  side = (to_leg / 30.0).tanh()
  carried =
    side * min(max(@gap(frame, leg), 0.0) + 25.0, reach) * mix(0.1, 1.0, nearness * nearness)
  gathered = 0.2 * reach * (to_leg / 400.0).tanh()
  ((carried + gathered) * grip).clamp(min(to_leg, 0.0), max(to_leg, 0.0))
}

// The rail holds the top, the hem swings freely, and the cloth bellies where the stroke passed.
fn Draft.grip(self, knot: Point, down: F64) -> F64 {
  belly = ease((knot.y - @height).abs(), 400.0, 0.0) * (1.0 - (1.0 - down).powi(2))
  mix(down * down, 1.0, 0.5 * belly)
}

// Waves that run through the cloth with the draft. They come and go, and add up to nothing.
pub fn Draft.ripple(self, frame: Frame, rib: Int, row: Int, seconds: F64) -> F64 {
  size = min(min(0.05 * @reach, 0.4 * frame.rib_gap), 0.03 * frame.drop(rib))
  size * share_down(row) * (0.5 * F64(rib) * @heading + 0.36 * F64(row) - 3.1 * seconds).sin()
}

// The draft's strength at some time, from 0.3 in a lull to 1 in a full gust.
pub fn gust(seconds: F64) -> F64 {
  mix(0.3, 1.0, ease(0.15 * (2.3 * seconds).sin() - (0.9 * seconds).cos(), -1.0, 0.6))
}
