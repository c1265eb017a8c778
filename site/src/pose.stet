// Where every knot of the cloth is in the picture, at one moment.
import ./cloth { Cloth, spread_at }
import ./frame { Frame, last_rib, share_down }
import ./line
import ./point { Point }
import ./sway { Sway }
import ./weave { Strip, hem_row, last_thread }

const rows = hem_row + 1

pub type Pose { knots: List<Point> }
  claim @knots.size == (last_thread + 1) * rows

pub fn Pose.new(cloth: Cloth, frame: Frame, sway: Sway) -> Pose {
  downs = List.filled_by(rows, row => share_down(row))
  spreads = downs.map(spread_at)
  shifts = sway.shifts(frame)
  var knots = List<Point>()
  for thread, fiber in cloth.fibers {
    invariant knots.size == thread * rows

    (rib, across) = line.locate(fiber.along_rail * F64(last_rib), last_rib)

    // Threads differ in length. Going by height, and not by row, makes the layers of a fold bend
    // together, so that its edge stays on the thread where the hem turns.
    stretch = fiber.drop() / frame.depth
    for row in 0..rows {
      (level, down) = line.locate(F64(row) * stretch, hem_row)
      upper = shifts[rib][level].toward(shifts[rib + 1][level], across)
      lower = shifts[rib][level + 1].toward(shifts[rib + 1][level + 1], across)
      knots.push(fiber.resting_at(downs[row], spreads[row]) + upper.toward(lower, down))
    }
  }

  Pose { knots }
}

pub fn Pose.knot(self, thread: Int, row: Int) -> Point { @knots[thread * rows + row] }

// Where a spot on the cloth is. Its x counts threads, and its y counts rows.
pub fn Pose.place(self, spot: Point) -> Point {
  (thread, across) = line.locate(spot.x, last_thread)
  (row, down) = line.locate(spot.y, hem_row)
  upper = @knot(thread, row).toward(@knot(thread + 1, row), across)
  lower = @knot(thread, row + 1).toward(@knot(thread + 1, row + 1), across)
  upper.toward(lower, down)
}

pub fn Pose.outline(self, strip: Strip) -> List<Point> {
  claim never panics
  claim result.size == strip.outline().size
  claim every i, knot in strip.outline() { identical(result[i], @knot(knot.thread, knot.row)) }

  strip.outline().map(knot => @knot(knot.thread, knot.row))
}

// One thread, from the rail to the hem.
pub fn Pose.thread(self, thread: Int) -> List<Point> {
  List.filled_by(rows, row => @knot(thread, row))
}

// One row, from one side of a strip to the other.
pub fn Pose.row(self, row: Int, strip: Strip) -> List<Point> {
  List.filled_by(strip.last - strip.first + 1, i => @knot(strip.first + i, row))
}
