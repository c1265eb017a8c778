// Where every knot of the cloth is in the picture, at one moment.
import ./cloth { Cloth, spread_at }
import ./line
import ./point { Point }
import ./weave { Strip, hem_row, last_thread }

const rows = hem_row + 1

pub type Pose { knots: List<Point> }

pub fn Pose.new(cloth: Cloth) -> Pose {
  downs = List.filled_by(rows, row => F64(row) / F64(hem_row))
  spreads = downs.map(spread_at)
  var knots = List<Point>()
  for fiber in cloth.fibers {
    for row in 0..rows { knots.push(fiber.resting_at(downs[row], spreads[row])) }
  }

  Pose { knots }
}

pub fn Pose.knot(self, thread: Int, row: Int) -> Point { @knots[thread * rows + row] }

// Where a spot on the cloth is. Its x counts threads, and its y counts rows.
pub fn Pose.place(self, spot: Point) -> Point {
  (thread, across) = line.locate(spot.x, last_thread)
  (row, down) = line.locate(spot.y, hem_row)
  upper = @knot(thread, row).toward(@knot(thread + 1, row), across)
  lower = @knot(thread, row + 1).toward(@knot(thread + 1, row + 1), across)
  upper.toward(lower, down)
}

pub fn Pose.outline(self, strip: Strip) -> List<Point> {
  strip.outline().map(knot => @knot(knot.thread, knot.row))
}

// One thread, from the rail to the hem.
pub fn Pose.thread(self, thread: Int) -> List<Point> {
  List.filled_by(rows, row => @knot(thread, row))
}

// One row, from one side of a strip to the other.
pub fn Pose.row(self, row: Int, strip: Strip) -> List<Point> {
  List.filled_by(strip.last - strip.first + 1, i => @knot(strip.first + i, row))
}
