// The cloth as it's woven, before it hangs anywhere: a grid of threads and rows.
//
// Every thread runs from the rail, at row 0, to the hem. Stripes and layers are both strips of
// whole threads, so the rules about them are rules about whole numbers, and hold in any pose.

pub const last_thread = 720
pub const hem_row = 20

pub type Thread = Int where 0 <= it <= last_thread
pub type Row = Int where 0 <= it <= hem_row

pub data Knot { thread: Thread, row: Row }

// The cloth between two threads, all the way from the rail to the hem.
pub data Strip { first: Thread, last: Thread } where first < last

pub const whole_cloth = Strip { first: 0, last: last_thread }

// Whether the strip has the sliver of cloth between this thread and the next.
pub fn Strip.covers(self, thread: Int) -> Bool { @first <= thread < @last }

pub spec fn Strip.meets(self, other: Strip) -> Bool { @first < other.last and other.first < @last }

// The cloth that's in both strips, if there's any.
pub fn Strip.overlap(self, other: Strip) -> Strip? {
  claim every thread: Thread {
    (result is some(both) and both.covers(thread)) == (@covers(thread) and other.covers(thread))
  }

  first = max(@first, other.first)
  last = min(@last, other.last)
  if first < last { Strip { first, last } } else { none }
}

spec fn are_neighbors(a: Knot, b: Knot) -> Bool {
  (a.thread - b.thread).abs() + (a.row - b.row).abs() == 1
}

// The way round the strip: down its first thread, along the hem, up its last, and back along the
// rail.
pub fn Strip.outline(self) -> List<Knot> {
  // It's one closed loop with no jump in it.
  claim every i in 1..result.size { are_neighbors(result[i - 1], result[i]) }
  claim are_neighbors(result[result.size - 1], result[0])

  // Both of its sides pass through every row, from the rail to the hem.
  claim every row in 0..=hem_row { result[row] == Knot { thread: @first, row } }
  claim every row in 0..=hem_row {
    result[2 * hem_row + @last - @first - row] == Knot { thread: @last, row }
  }

  claim every knot in result { @first <= knot.thread <= @last }

  List.filled_by(2 * (hem_row + @last - @first), step => @knot_after(step))
}

fn Strip.knot_after(self, step: Int) -> Knot {
  width = @last - @first
  if step <= hem_row {
    Knot { thread: @first, row: step }
  } else if step <= hem_row + width {
    Knot { thread: @first + step - hem_row, row: hem_row }
  } else if step <= 2 * hem_row + width {
    Knot { thread: @last, row: 2 * hem_row + width - step }
  } else {
    Knot { thread: @last - (step - 2 * hem_row - width), row: 0 }
  }
}
