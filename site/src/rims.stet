// Finds an outline's rim: the way round its outside, however it crosses and retraces itself.
//
// The rim is walked as a maze is, by always taking the sharpest turn to the left. Spots are whole
// numbers, so every product here is exact, and each share is one rounded quotient of them. Lines
// that meet at one point therefore get the very same share, and no tolerance is needed.
import math { pi }
import ./point { Point, at }
import ./strokes { Stroke, points_of }

const edges_in_a_stretch = 32

data Edge { from: Point, to: Point }

// Edges that follow one another, each both ways. Most stretches can be passed over by their box.
data Stretch { edges: List<Edge>, least: Point, most: Point }

// A way from one edge onto another. They meet at these shares of their lengths, and the angle is
// below 0 for a turn to the left.
data Turn { onto: Edge, leaving_at: F64, joining_at: F64, angle: F64 }

// Filling it covers just what can't be reached from outside without crossing the closed stroke.
pub fn rim_of(stroke: Stroke) -> List<Point> {
  points = points_of(stroke)
  start = points.min_by(point => point.x) else panic("a stroke has spots")

  // The walk comes in along a spur from the outside, and ends when it's led back out.
  way_in = Edge { from: start - at(1.0, 0.0), to: start }
  edges =
    List.filled_by(points.size, i => Edge { from: points[i], to: points[(i + 1) % points.size] })
  stretches = (edges.filter(it => it.from != it.to) + [way_in]).chunks(edges_in_a_stretch)
    .map(chunk => stretch_of(chunk))

  var rim = List<Point>(), edge = way_in, share = 0.0
  while edge.to != way_in.from {
    turn = next_turn(edge, share, stretches)
    rim.push(edge.from.toward(edge.to, turn.leaving_at))
    (edge, share) = (turn.onto, turn.joining_at)
  }

  rim
}

fn stretch_of(edges: [Edge]) -> Stretch {
  var least = edges[0].from, most = edges[0].from
  for end in edges.flat_map(edge => [edge.from, edge.to]) {
    least = at(min(least.x, end.x), min(least.y, end.y))
    most = at(max(most.x, end.x), max(most.y, end.y))
  }

  Stretch { edges: edges + edges.map(edge => Edge { from: edge.to, to: edge.from }), least, most }
}

fn Stretch.is_near(self, edge: Edge) -> Bool {
  Edge { from, to } = edge
  min(from.x, to.x) <= @most.x
    and max(from.x, to.x) >= @least.x
    and min(from.y, to.y) <= @most.y
    and max(from.y, to.y) >= @least.y
}

// The first turn to the left past this share of an edge, or else the leftmost way on from its end.
fn next_turn(edge: Edge, share: F64, stretches: [Stretch]) -> Turn {
  var turns = List<Turn>()
  for stretch in stretches {
    if not stretch.is_near(edge) { continue }
    for other in stretch.edges {
      turn = turn_between(edge, other) else continue
      if turn.leaving_at > share and (turn.angle < 0.0 or turn.leaving_at == 1.0) {
        turns.push(turn)
      }
    }
  }

  turns.min_by(turn => (turn.leaving_at, turn.angle)) else panic("an edge can be walked back")
}

fn turn_between(edge: Edge, onto: Edge) -> Turn? {
  (step, next, gap) = (edge.to - edge.from, onto.to - onto.from, onto.from - edge.from)
  slant = cross(step, next)

  // An edge along the same line offers nothing new until this one ends.
  if slant == 0.0 and cross(gap, step) != 0.0 { return none }
  (leaving_at, joining_at) = if slant == 0.0 {
    (1.0, (step - gap).dot(next) / next.dot(next))
  } else {
    (cross(gap, next) / slant, cross(gap, step) / slant)
  }

  if not (0.0 <= leaving_at <= 1.0 and 0.0 <= joining_at < 1.0) { return none }

  // Turning straight back is the last resort.
  angle = if slant == 0.0 and step.dot(next) < 0.0 { pi } else { slant.atan2(step.dot(next)) }
  Turn { onto, leaving_at, joining_at, angle }
}

fn cross(a: Point, b: Point) -> F64 { a.x * b.y - a.y * b.x }
