// Places the layers of a hem that goes a long way back, as the far half of a round skirt's does.
//
// That stretch hangs from almost one point of the rail. So its threads sweep across layers whose
// hems they never come near, and which `overlaps` can't compare them with.
import ./cloth { Cloth }
import ./line
import ./point { Point }
import ./weave { Strip, last_thread }

// A long way, as a share of the hem's width.
const long_way = 1.0 / 3.0

// A pen that closes a round hem may run on by this many threads.
const longest_tip = last_thread / 6

// How far each layer's hem is, on average, above a straight line through the whole hem. They're all
// 0 unless the hem goes a long way back.
pub fn heights(cloth: Cloth) -> List<i16> {
  claim result.size == cloth.runs.size

  feet = cloth.fibers.map(fiber => fiber.foot)
  if longest_retreat(feet) <= long_way * line.width(feet) { return cloth.runs.map(_ => i16(0)) }

  // The line follows the hem's tilt, so that the high side of a swinging skirt doesn't count.
  middle = mean(feet)
  around = feet.map(foot => foot - middle)
  slope = around.sum(it => it.x * it.y) / around.sum(it => it.x * it.x)
  cloth.runs.map(run => {
    center = mean(around[run.strip.first..=run.strip.last])
    i16((slope * center.x - center.y).round().to_int() else panic("a hem is in the picture"))
  })
}

fn longest_retreat(feet: [Point]) -> F64 {
  var farthest = feet[0].x, longest = 0.0
  for foot in feet {
    farthest = max(farthest, foot.x)
    longest = max(longest, farthest - foot.x)
  }

  longest
}

fn mean(points: [Point]) -> Point {
  Point { x: points.sum(it => it.x), y: points.sum(it => it.y) } * (1.0 / F64(points.size))
}

// Whether the hem ends near where it began.
pub fn is_round(cloth: Cloth) -> Bool {
  feet = cloth.fibers.map(fiber => fiber.foot)
  (feet[last_thread].x - feet[0].x).abs() < long_way * line.width(feet)
}

// Whether a layer is just the tip of one end of the cloth, and the other reaches the opposite end.
pub fn is_tip_against(layer: Strip, other: Strip) -> Bool {
  (layer.last <= longest_tip and other.last >= last_thread - longest_tip)
    or (layer.first >= last_thread - longest_tip and other.first <= longest_tip)
}
