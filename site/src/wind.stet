// The streaks that show where the draft blows.
import ./draft { Draft, gust }
import ./line
import ./point { Point }
import ./shapes { Shape, brush_stroke, fill }

// Each streak's distance to the side of the stroke, and its head start.
const lanes = [(-26.0, 0.0), (0.0, 0.62), (24.0, 0.3), (-8.0, 1.0)]

// As a share of the stroke.
const streak_length = 0.42

pub fn streaks(draft: Draft, seconds: F64) -> List<Shape> {
  var drawn = List<Shape>()
  for (aside, head_start) in lanes {
    head = (0.55 * seconds + head_start).floor_mod(1.0 + streak_length)
    (from, to) = (max(head - streak_length, 0.0), min(head, 1.0))
    if to - from < 0.02 { continue }
    path = List.filled_by(20, i => beside(draft.path, from + (to - from) * F64(i) / 19.0, aside))
    width = (2.0 + 4.0 * gust(seconds)) * (to - from) / streak_length
    drawn.push(
      fill(brush_stroke(path, share => 1.9 * width * swell(share)), "#2b6f8f", opacity: 0.4)
    )
    drawn.push(fill(brush_stroke(path, share => width * swell(share)), "#ffffff"))
  }

  drawn
}

fn swell(share: F64) -> F64 { 4.0 * share * (1.0 - share) }

fn beside(path: [Point], share: F64, distance: F64) -> Point {
  heading =
    line.point_along(path, min(share + 0.03, 1.0)) - line.point_along(path, max(share - 0.03, 0.0))
  line.point_along(path, share) + heading.direction().sideways() * distance
}
