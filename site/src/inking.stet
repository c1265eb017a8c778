// The ink lines round each layer of the cloth, and the creases in it.
import ./drape { Drape }
import ./lighting { bands_in }
import ./patches { is_wash_or_ink }
import ./plan { Layer }
import ./point { mix }
import ./pose { Pose }
import ./shapes { Shape, brush_stroke, fill, ink, stroke }
import ./weave { Strip, hem_row, last_thread }

const line_width = 2.4

// A turn is inked with the layer that's in front there, so that layer doesn't paint over the line.
pub fn lines_of(drape: Drape, layer: Layer, pose: Pose) -> List<Shape> {
  claim every shape in result { is_wash_or_ink(shape) }

  var lines: List<Shape> = [
    stroke(pose.row(0, layer.strip), ink, line_width * 0.7),
    stroke(pose.row(hem_row, layer.strip), ink, line_width),
  ]
  for thread in drape.bare_edges(layer) {
    // A fold's line fades as the fold closes toward the rail.
    at_rail = if thread == 0 or thread == last_thread { line_width } else { 0.5 }
    edge = brush_stroke(pose.thread(thread), down => mix(at_rail, line_width, down))
    lines.push(fill(edge, ink))
  }

  lines
}

// The threads at the bottom of the hollows in a layer. `hollows` says how deep each thread lies.
// Near a turn there's a line already, so no crease is needed.
pub fn creases_in(layer: Strip, hollows: [F64]) -> List<Int> {
  bands = bands_in(layer, thread => hollows[thread] > 0.3)
  deepest = bands.map(band => {
    threads = List.filled_by(band.last - band.first, i => band.first + i)
    threads.max_by(thread => hollows[thread]) else panic("a strip has a thread")
  })

  deepest.filter(thread => layer.first + 45 < thread < layer.last - 45)
}

// A crease is a flick of the brush down from the rail. They come in a few lengths, as a hand's do.
pub fn crease(thread: Int, pose: Pose) -> Shape {
  claim is_wash_or_ink(result)

  path = pose.thread(thread)[..hem_row * (5 + thread % 4) / 10]
  fill(brush_stroke(path, down => line_width * 0.8 * (1.0 - down * down)), ink)
}
