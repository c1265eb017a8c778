// Draws the cloth, one whole layer after another.
import ./drape { Drape }
import ./lighting { LightAngle }
import ./shading
import ./plan { Layer }
import ./point { mix }
import ./pose { Pose }
import ./shapes { Shape, brush_stroke, fill, ink, stroke }
import ./weave { hem_row }

const line_width = 2.2

pub fn draw(drape: Drape, light: LightAngle, pose: Pose) -> List<Shape> {
  shades = lighting.shades(drape, light)
  var drawn = List<Shape>()
  for layer in drape.layers {
    is_doubled_back = drape.cloth.runs[layer.number].is_doubled_back
    drawn.append(shading.cast_shadow(layer.strip, is_doubled_back, light, pose))
    drawn.push(fill(pose.outline(layer.strip), "#fff7e8"))
    drawn.push(Shape { paths: layer.stripes.map(stripe => pose.outline(stripe)), color: "#e2513f" })
    drawn.append(shading.light_and_shade(layer.strip, shades, pose))
    drawn.append(inked_edges(drape, layer, pose))
  }

  drawn
}

// A turn is inked with the layer that's in front there, so that layer doesn't paint over the line.
fn inked_edges(drape: Drape, layer: Layer, pose: Pose) -> List<Shape> {
  var edges: List<Shape> = [
    stroke(pose.row(0, layer.strip), ink, line_width / 2.0),
    stroke(pose.row(hem_row, layer.strip), ink, line_width),
  ]
  (at_first, at_last) = drape.is_in_front(layer)
  for (thread, is_in_front) in [(layer.strip.first, at_first), (layer.strip.last, at_last)] {
    if is_in_front == false { continue }
    at_rail = if is_in_front is none { line_width } else { 0.3 }
    edges.push(fill(brush_stroke(pose.thread(thread), down => mix(at_rail, line_width, down)), ink))
  }

  edges
}
