// The room that a draft brings with it.
import ./cartoon { blob, curve, inked, moved, points }
import ./point { Point, at }
import ./shapes { Shape, box, fill, ink, oval, picture_height, picture_width, stroke }

const tile = 62.5
const floor = 672.0

const porcelain = "#fffdf6"
const chrome = "#cfd8dd"

pub fn room() -> List<Shape> {
  uprights = List.filled_by(15, i => between(tile * F64(i + 1), 0.0, tile * F64(i + 1), floor))
  levels =
    List.filled_by(10, i => between(0.0, tile * F64(i + 1), picture_width, tile * F64(i + 1)))
  [
    fill(band(0.0, picture_height), "#cfeae3"),
    fill(band(7.0 * tile, floor), "#9fd3cb"),
    Shape { paths: uprights + levels, color: "#effaf6", brush: :pen(2.5) },
  ]
    + inked([band(7.0 * tile - 8.0, 7.0 * tile + 8.0)], "#3c8f8c")
    + tray()
}

fn between(from_x: F64, from_y: F64, to_x: F64, to_y: F64) -> List<Point> {
  [at(from_x, from_y), at(to_x, to_y)]
}

fn band(top: F64, bottom: F64) -> List<Point> {
  box(at(-10.0, top), at(picture_width + 10.0, bottom))
}

fn tray() -> List<Shape> {
  inked([band(floor, picture_height)], porcelain)
    + [fill(band(floor + 14.0, 722.0), "#b5e0f2")]
    + inked([band(722.0, picture_height + 10.0)], porcelain)
}

// The shower over the bather, and a duck. Their x is measured from the leg, as the bather's is.
pub fn fittings(leg: F64, heading: F64, seconds: F64) -> List<Shape> {
  drawn = water(seconds) + shower_head() + puddle(seconds) + duck(seconds)
  moved(drawn, point => at(leg + heading * (point.x - 14.0), point.y))
}

fn shower_head() -> List<Shape> {
  pipe = points([(70, -10), (70, 90)])
  rose = curve([(26, 116), (42, 94), (70, 85), (98, 94), (114, 116)])
  [stroke(pipe, ink, 13.0), stroke(pipe, chrome, 8.0)]
    + inked([rose], chrome)
    + inked([box(at(24.0, 116.0), at(116.0, 121.0))], porcelain)
}

fn water(seconds: F64) -> List<Shape> {
  var paths = List<List<Point>>()
  for jet in 0..9 {
    (top, bottom) = (at(32.0 + 9.5 * F64(jet), 126.0), at(-30.0 + 25.0 * F64(jet), 690.0))
    for drop in 0..7 {
      fallen = (F64(drop) / 7.0 + 0.382 * F64(jet) + 0.8 * seconds).floor_mod(1.0) * 0.94
      paths.push([top.toward(bottom, fallen), top.toward(bottom, fallen + 0.06)])
    }
  }

  [Shape { paths, color: "#3f9fd8", brush: :pen(2.4), opacity: 0.75 }]
}

fn puddle(seconds: F64) -> List<Shape> {
  List.filled_by(2, i => {
    age = (0.5 * seconds + 0.5 * F64(i)).floor_mod(1.0)
    stroke(
      oval(at(40.0, 703.0), 60.0 + 70.0 * age, 7.0 + 8.0 * age),
      "#ffffff",
      2.0,
      opacity: 1.0 - age,
    )
  })
}

fn duck(seconds: F64) -> List<Shape> {
  body = blob([(-26, -22), (-12, -17), (8, -20), (21, -11), (14, 1), (-16, 0)])
  drawn = inked([blob([(20, -33), (32, -30), (21, -25)])], "#f0803c")
    + inked([body, oval(at(11.0, -30.0), 11.0, 11.0)], "#ffd447")
    + [
      fill(oval(at(15.0, -33.0), 2.0, 2.0), ink),
      stroke(curve([(-12, -11), (-4, -6), (5, -10)]), ink, 1.6),
    ]
  moved(drawn, point => point + at(-170.0, 708.0 + (2.4 * seconds).sin() * (1.2 + 0.06 * point.x)))
}
