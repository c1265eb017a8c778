// Helpers for drawing things with an ink line round them.
import ./line
import ./point { Point, at, mix }
import ./shapes { Shape, brush_stroke, fill, ink, oval, stroke }

pub fn points(pairs: [(Int, Int)]) -> List<Point> { pairs.map(((x, y)) => at(F64(x), F64(y))) }

pub fn curve(pairs: [(Int, Int)]) -> List<Point> { line.curve_through(points(pairs)) }

// A closed curve through the points.
pub fn blob(pairs: [(Int, Int)]) -> List<Point> {
  // Going a little way round again makes the join as smooth as the rest.
  round = line.curve_through(points(pairs + pairs[..3]), detail: 6)
  round[6..round.size - 6]
}

// Parts of one color, with a single line round them all.
pub fn inked(parts: [List<Point>], color: Str) -> List<Shape> {
  parts.map(part => stroke(part + [part[0]], ink, 4.8)) + parts.map(part => fill(part, color))
}

// The parts of an arm or a leg, which passes through the joints and has a width at each.
pub fn limb(joints: [Point], widths: [F64]) -> List<List<Point>> {
  last = joints.size - 1
  shaft = brush_stroke(line.curve_through(joints), share => {
    (joint, rest) = line.locate(share * F64(last), last)
    mix(widths[joint], widths[joint + 1], rest)
  })

  [shaft] + [0, last].map(end => oval(joints[end], widths[end] / 2.0, widths[end] / 2.0))
}

pub fn moved(shapes: [Shape], place: fn(Point) -> Point) -> List<Shape> {
  shapes.map(shape => Shape { ..shape, paths: shape.paths.map(path => path.map(it => place(it))) })
}
