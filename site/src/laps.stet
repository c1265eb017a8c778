// Finds where a layer laps over itself, as it does beside a steep rail or where its hem wobbles.
//
// The cloth that has turned over goes round the other way, and cancels the cloth that it lies on.
// So the layer's outline alone would be painted with a hole there.
import ./point { Point }
import ./pose { Pose }
import ./weave { Knot, Strip, hem_row }

spec fn is_within(lap: [Knot], strip: Strip) -> Bool {
  every knot in lap { strip.first <= knot.thread <= strip.last }
}

// The paths to paint along with a strip's outline, so that all of the strip is filled.
pub fn laps_in(strip: Strip, is_doubled_back: Bool, pose: Pose) -> List<List<Knot>> {
  claim every lap in result { is_within(lap, strip) }

  var laps = List<List<Knot>>()
  for row in 0..hem_row {
    // Between two rows, the cloth is a ribbon of triangles. Any three corners running make one.
    corners = List.filled_by(2 * (strip.last - strip.first + 1), n => {
      Knot { thread: strip.first + n / 2, row: row + n % 2 }
    })

    var first = 0
    for n in 0..corners.size - 1 {
      if n + 2 < corners.size and is_turned_over(corners, n, is_doubled_back, pose) { continue }
      if first < n { laps.push(twice_round(corners[first..n + 2], row)) }
      first = n + 1
    }
  }

  laps
}

fn is_turned_over(corners: [Knot], n: Int, is_doubled_back: Bool, pose: Pose) -> Bool {
  start = place(corners[n], pose)
  area = (place(corners[n + 1], pose) - start).sideways().dot(place(corners[n + 2], pose) - start)
  if (n % 2 == 0) == is_doubled_back { area > 0.0 } else { area < 0.0 }
}

fn place(knot: Knot, pose: Pose) -> Point { pose.knot(knot.thread, knot.row) }

// It goes against the outline: once to undo the canceling, and once to be painted.
fn twice_round(corners: [Knot], upper_row: Int) -> List<Knot> {
  claim every knot in result { corners.has(knot) }

  upper = corners.filter(knot => knot.row == upper_row)
  lower = corners.filter(knot => knot.row != upper_row).reversed()
  upper + lower + upper + lower
}
