// What a picture is made of. It's plain data, so it can be painted on a canvas or tested.
import math { tau }
import ./fabric { Opacity, full_opacity }
import ./point { Point, at }

// The picture's size, in whole pixels and then as lengths.
pub const pixels_across = 1000
pub const pixels_down = 750
pub const picture_width = F64(pixels_across)
pub const picture_height = F64(pixels_down)

pub const ink = "#261f2e"

pub type Brush = fill | pen(width: F64)

pub data Shape {
  paths: List<List<Point>>,
  color: Text,
  brush: Brush = :fill,
  opacity: F64 = 1.0,
  // A shadow of one layer on another mustn't spill past the cloth that has been painted so far.
  is_only_on_cloth: Bool = false,
}

// An upright box of the picture, from its top left corner.
pub data Area { corner: Point, size: Point }

// What a canvas or a file shows of the picture, from `corner` on. Its size is in its own pixels,
// and `scale` of those go to one of the picture's.
pub data Crop { corner: Point = Point {}, scale: F64, width: Int, height: Int }

pub fn Crop.of_picture(width: Int) -> Crop {
  height = (F64(width) * picture_height / picture_width).floor().to_int_clamped()
  Crop { scale: F64(width) / picture_width, width, height }
}

// Its parts, from back to front.
pub data Picture {
  backdrop: List<Shape> = [],
  // Where the artist's panel lies. The painter is given its pixels.
  panel: Area? = none,
  cloth: List<Shape> = [],
  // The cloth fades as a whole, so that one layer still hides another.
  cloth_opacity: Opacity = full_opacity,
  // The cloth is rubbed out wherever one of these would paint.
  cutouts: List<Shape> = [],
  // The rod and its rings.
  hanging: List<Shape> = [],
  foreground: List<Shape> = [],
  pencil: List<Shape> = [],
}

pub fn fill(take path: List<Point>, color: Str, opacity: F64 = 1.0) -> Shape {
  Shape { paths: [path], color, opacity }
}

pub fn stroke(take path: List<Point>, color: Str, width: F64, opacity: F64 = 1.0) -> Shape {
  Shape { paths: [path], color, brush: :pen(width), opacity }
}

pub fn box(from: Point, to: Point) -> List<Point> {
  [from, at(to.x, from.y), to, at(from.x, to.y), from]
}

// It ends where it began, so a pen closes it too.
pub fn oval(center: Point, x_radius: F64, y_radius: F64, sides: Int = 24) -> List<Point> {
  List.filled_by(sides + 1, i => {
    angle = tau * F64(i) / F64(sides)
    center + at(x_radius * angle.cos(), y_radius * angle.sin())
  })
}

// The outline of a brush stroke, whose width depends on the share of the way along it.
pub fn brush_stroke(path: [Point], width_at: fn(F64) -> F64) -> List<Point> {
  last = path.size - 1
  offsets = List.filled_by(path.size, i => {
    heading = (path[min(i + 1, last)] - path[max(i - 1, 0)]).direction()
    heading.sideways() * (width_at(F64(i) / F64(last)) / 2.0)
  })

  there = List.filled_by(path.size, i => path[i] + offsets[i])
  back = List.filled_by(path.size, i => path[last - i] - offsets[last - i])
  there + back
}
