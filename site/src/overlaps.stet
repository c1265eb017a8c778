// Compares the hems of layers that overlap, by following each thread's line across the whole hem.
import ./point { Point }
import ./runs { Run }

// Hems that are closer than this, in pixels, were drawn one on top of the other.
const hairline = 0.5

// `counts[a][b]` is the number of places where layer a's hem is higher than layer b's.
pub type Overlaps { pub readonly counts: List<List<Int>> }
  claim every row in @counts { row.size == @counts.size }

// `headings` has the way that each thread is going when it reaches its foot.
pub fn Overlaps.new(feet: [Point], headings: [Point], runs: [Run]) -> Overlaps {
  claim result.counts.size == runs.size

  var counts = List.filled(runs.size, List.filled(runs.size, 0))
  for layer, run in runs {
    for thread in run.strip.first..=run.strip.last {
      for other, other_run in runs {
        if other == layer { continue }
        hem = feet[other_run.strip.first..=other_run.strip.last]
        depth = depth_of(hem, feet[thread], headings[thread]) else continue
        if depth > hairline { counts[layer][other] += 1 }
        if depth < -hairline { counts[other][layer] += 1 }
      }
    }
  }

  Overlaps { counts }
}

// How far past a thread's foot its line crosses a piece of the hem, if it does.
fn depth_of(hem: [Point], foot: Point, heading: Point) -> F64? {
  across = heading.sideways()
  middle = foot.dot(across)
  var before = hem[0].dot(across) - middle
  for i in 1..hem.size {
    after = hem[i].dot(across) - middle
    if (before < 0.0) != (after < 0.0) {
      return (hem[i - 1].toward(hem[i], before / (before - after)) - foot).dot(heading)
    }

    before = after
  }

  none
}

pub fn Overlaps.is_mostly_higher(self, layer: Int, other: Int) -> Bool {
  @counts[layer][other] > @counts[other][layer]
}

// It's false if the two don't overlap, or if their hems cross.
pub fn Overlaps.is_wholly_higher(self, layer: Int, other: Int) -> Bool {
  @counts[layer][other] > 0 and @counts[other][layer] == 0
}
