// The ink lines round each layer of the cloth.
import ./drape { Drape }
import ./plan { Layer }
import ./point { mix }
import ./pose { Pose }
import ./shapes { Shape, brush_stroke, fill, ink, stroke }
import ./weave { hem_row }

const line_width = 2.4

// A turn is inked with the layer that's in front there, so that layer doesn't paint over the line.
pub fn lines_of(drape: Drape, layer: Layer, pose: Pose) -> List<Shape> {
  var lines: List<Shape> = [
    stroke(pose.row(0, layer.strip), ink, line_width * 0.7),
    stroke(pose.row(hem_row, layer.strip), ink, line_width),
  ]
  (at_first, at_last) = drape.is_in_front(layer)
  for (thread, is_in_front) in [(layer.strip.first, at_first), (layer.strip.last, at_last)] {
    if is_in_front == false { continue }
    at_rail = if is_in_front is none { line_width } else { 0.5 }
    edge = brush_stroke(pose.thread(thread), down => mix(at_rail, line_width, down))
    lines.push(fill(edge, ink))
  }

  lines
}
