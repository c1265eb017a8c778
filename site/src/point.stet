// A position or a step in the picture, with y pointing down.
pub data Point { x: F64 = 0.0, y: F64 = 0.0 }
pub Point is vector

pub fn at(x: F64, y: F64) -> Point { Point { x, y } }

pub fn Point.length(self) -> F64 { (@x * @x + @y * @y).sqrt() }
pub fn Point.distance_to(self, other: Point) -> F64 { (other - self).length() }
pub fn Point.dot(self, other: Point) -> F64 { @x * other.x + @y * other.y }

// The step turned a quarter of the way round, so that down becomes right.
pub fn Point.sideways(self) -> Point { Point { x: @y, y: -@x } }

// The same direction with a length of one. No step at all counts as down.
pub fn Point.direction(self) -> Point {
  length = @length()
  if length < 1e-9 { Point { y: 1.0 } } else { self * (1.0 / length) }
}

pub fn Point.toward(self, other: Point, share: F64) -> Point {
  Point { x: mix(@x, other.x, share), y: mix(@y, other.y, share) }
}

pub fn mix(from: F64, to: F64, share: F64) -> F64 { from + (to - from) * share }

// Rises smoothly from 0 to 1 as the value goes from `from` to `to`.
pub fn ease(value: F64, from: F64, to: F64) -> F64 {
  share = ((value - from) / (to - from)).clamp(0.0, 1.0)
  share * share * (3.0 - 2.0 * share)
}
