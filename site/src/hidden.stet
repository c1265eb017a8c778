// Finds the parts of the hem, and of the folds' edges, that nearer layers hide.
import ./drape { Drape }
import ./line
import ./plan { Layer }
import ./point { Point }
import ./pose { Pose }
import ./weave { hem_row }

// An outline, with its leftmost and rightmost x, which rule out most points quickly.
data Cover { outline: List<Point>, extent: (F64, F64) }

// Points along the hidden lines, about `spacing` apart.
pub fn hidden_points(drape: Drape, pose: Pose, spacing: F64) -> List<Point> {
  covers = drape.layers.map(layer => {
    outline = pose.outline(layer.strip)
    Cover { extent: line.extent(outline), outline }
  })

  var hidden = List<Point>()
  for i, layer in drape.layers {
    for edge in edges_of(drape, layer, pose) {
      points = line.respaced(edge, (line.length(edge) / spacing).to_int_clamped(2, 1000))

      // An edge's ends are shared with the next layer, so they're neither hidden nor in view.
      hidden.append(
        points[1..points.size - 1].filter(point => covers[i + 1..].any(it => it.hides(point)))
      )
    }
  }

  hidden
}

fn edges_of(drape: Drape, layer: Layer, pose: Pose) -> List<List<Point>> {
  sides = drape.bare_edges(layer).map(thread => pose.thread(thread))
  sides + [pose.row(hem_row, layer.strip)]
}

// A ray from a point that's inside crosses the outline an odd number of times.
fn Cover.hides(self, point: Point) -> Bool {
  if not (@extent.0 < point.x < @extent.1) { return false }
  var is_inside = false, from = @outline[@outline.size - 1]
  for to in @outline {
    if (from.y > point.y) != (to.y > point.y) {
      crossing = from.toward(to, (point.y - from.y) / (to.y - from.y))
      if crossing.x > point.x { is_inside = not is_inside }
    }

    from = to
  }

  is_inside
}
