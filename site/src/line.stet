// Lines, as lists of points. Each function here needs at least two.
import ./point { Point }

// The totals of some amounts so far, beginning with 0.
pub fn running_totals(amounts: [F64]) -> List<F64> {
  var totals: List<F64> = [0.0]
  for i, amount in amounts { totals.push(totals[i] + amount) }
  totals
}

pub fn steps(line: [Point]) -> List<Point> {
  List.filled_by(line.size - 1, i => line[i + 1] - line[i])
}

pub fn length(line: [Point]) -> F64 { steps(line).sum(step => step.length()) }

// The leftmost and the rightmost x.
pub fn extent(line: [Point]) -> (F64, F64) {
  var left = line[0].x, right = line[0].x
  for point in line {
    left = min(left, point.x)
    right = max(right, point.x)
  }

  (left, right)
}

// Finds the gap that a position falls in, and how far across it is. There are `gaps` of them, and
// each is one unit wide.
pub fn locate(position: F64, gaps: Int) -> (Int, F64) {
  gap = position.floor().to_int_clamped(0, gaps - 1)
  (gap, position - F64(gap))
}

// The point that's some share of the way along a line whose points are evenly spaced.
pub fn point_along(line: [Point], share: F64) -> Point {
  (i, rest) = locate(share * F64(line.size - 1), line.size - 1)
  line[i].toward(line[i + 1], rest)
}

// The same line in `count` points, which are evenly spaced by some measure of a step's length.
pub fn respaced_by(line: [Point], count: Int, measure: fn(Point) -> F64) -> List<Point> {
  totals = running_totals(steps(line).map(step => measure(step)))
  var points = List<Point>(), i = 0
  for n in 0..count {
    wanted = totals[line.size - 1] * F64(n) / F64(count - 1)
    while i < line.size - 2 and totals[i + 1] < wanted { i += 1 }
    gap = totals[i + 1] - totals[i]
    points.push(
      line[i].toward(line[i + 1], if gap > 0.0 { (wanted - totals[i]) / gap } else { 0.0 })
    )
  }

  points
}

pub fn respaced(line: [Point], count: Int) -> List<Point> {
  respaced_by(line, count, step => step.length())
}

// Irons out a line's tremors, and leaves its ends where they are.
pub fn smoothed(line: [Point], passes: Int) -> List<Point> {
  var points: List<Point> = line
  for _ in 0..passes {
    var before = points[0]
    for i in 1..points.size - 1 {
      here = points[i]
      points[i] = (before + here * 2.0 + points[i + 1]) * 0.25
      before = here
    }
  }

  points
}

// A flowing curve through the points, with `detail` steps from each to the next.
pub fn curve_through(line: [Point], detail: Int = 6) -> List<Point> {
  last = line.size - 1
  var points = List<Point>()
  for i in 0..last {
    (from, to) = (line[i], line[i + 1])

    // The handles are sized by this gap alone, so a short gap beside a long one doesn't overshoot.
    handle = from.distance_to(to) / 3.0
    leaving = from + (to - line[max(i - 1, 0)]).direction() * handle
    arriving = to - (line[min(i + 2, last)] - from).direction() * handle
    for n in 0..detail {
      points.push(bezier(from, leaving, arriving, to, F64(n) / F64(detail)))
    }
  }

  points.push(line[last])
  points
}

fn bezier(a: Point, b: Point, c: Point, d: Point, share: F64) -> Point {
  middle = b.toward(c, share)
  a.toward(b, share).toward(middle, share).toward(middle.toward(c.toward(d, share), share), share)
}

// Each value averaged with those on both sides of it. The reach shrinks toward the ends, so values
// that climb steadily are left as they are.
pub fn averaged(values: [F64], reach: Int = 1) -> List<F64> {
  totals = running_totals(values)
  List.filled_by(values.size, i => {
    span = min(reach, min(i, values.size - 1 - i))
    (totals[i + span + 1] - totals[i - span]) / F64(2 * span + 1)
  })
}

pub fn width(line: [Point]) -> F64 {
  (left, right) = extent(line)
  right - left
}
