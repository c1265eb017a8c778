// The blue pencil that's drawn over the picture, and is no part of it.
import math { tau }
import ./cloth { tidy_rail }
import ./drape { Drape }
import ./hidden { hidden_points }
import ./line
import ./panel { Panel }
import ./point { Point, at, mix }
import ./pose { Pose }
import ./shapes { Shape, fill, oval, picture_height, picture_width, stroke }
import ./sketch { Sketch }
import ./strokes { Spot, points_of }

const blue = "#1287d6"

// A suggested hem ends at least this far inside the picture.
const margin = 20.0

pub fn line_so_far(spots: [Spot]) -> List<Shape> {
  path = points_of(spots)
  line_along(path) + [fill(oval(path[path.size - 1], 5.5, 5.5), blue)]
}

pub fn outlines(panel: Panel) -> List<Shape> {
  panel.outline_paths().flat_map(path => line_along(path))
}

fn line_along(path: [Point]) -> List<Shape> {
  [stroke(path, "#ffffff", 7.0, opacity: 0.7), stroke(path, blue, 3.5)]
}

// Dotted lines for what the folds hide.
pub fn construction(drape: Drape, pose: Pose) -> List<Shape> {
  paths = hidden_points(drape, pose, 8.0).map(dot => oval(dot, 2.1, 2.1, sides: 8))
  [Shape { paths, color: "#ffffff", brush: :pen(2.0), opacity: 0.85 }, Shape { paths, color: blue }]
}

// A dotted line to trace, for the next line that the sketch needs. It leaves room for a bather.
pub fn suggestion(sketch: Sketch) -> List<Shape> {
  rail = sketch.rail else return dotted([at(150.0, 110.0), at(630.0, 110.0)])
  if sketch.hem is not none { return [] }
  tidied = tidy_rail(points_of(rail))

  // On a panel, there's no rod to show where the rail is.
  (if sketch.panel is none { [] } else { line_along(tidied) }) + dotted(suggested_hem(tidied))
}

fn suggested_hem(rail: [Point]) -> List<Point> {
  (left, right) = line.extent(rail)
  lowest = rail.map(point => point.y).max() else 0.0
  y = mix(lowest, picture_height, 0.7)
  List.filled_by(121, i => {
    share = F64(i) / 120.0
    angle = share * 3.0 * tau
    x = mix(max(left - 40.0, margin), min(right + 40.0, picture_width - margin), share)
    at(x + 42.0 * (2.0 * angle).sin(), y + 32.0 * angle.cos())
  })
}

fn dotted(path: [Point]) -> List<Shape> {
  dots = line.respaced(path, (line.length(path) / 12.0).to_int_clamped(2, 400))
  [
    Shape { paths: dots.map(dot => oval(dot, 2.4, 2.4, sides: 10)), color: blue, opacity: 0.6 },
    fill(oval(path[0], 7.0, 7.0), blue),
  ]
}
