// The ink lines round each layer of the cloth.
import ./drape { Drape }
import ./plan { Layer }
import ./point { mix }
import ./pose { Pose }
import ./shapes { Shape, brush_stroke, fill, ink, stroke }
import ./weave { hem_row, last_thread }

const line_width = 2.4

// A turn is inked with the layer that's in front there, so that layer doesn't paint over the line.
pub fn lines_of(drape: Drape, layer: Layer, pose: Pose) -> List<Shape> {
  var lines: List<Shape> = [
    stroke(pose.row(0, layer.strip), ink, line_width * 0.7),
    stroke(pose.row(hem_row, layer.strip), ink, line_width),
  ]
  for thread in drape.bare_edges(layer) {
    // A fold's line fades as the fold closes toward the rail.
    at_rail = if thread == 0 or thread == last_thread { line_width } else { 0.5 }
    edge = brush_stroke(pose.thread(thread), down => mix(at_rail, line_width, down))
    lines.push(fill(edge, ink))
  }

  lines
}
