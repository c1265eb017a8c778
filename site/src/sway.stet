// How far the cloth has swung from where it was drawn.
//
// Each knot of the frame is on a spring to where the air wants it, and drags its neighbors along.
// This only says where knots are. It knows nothing of stripes or layers, so it can't change them.
import ./draft { Draft, gust }
import ./frame { Frame, last_rib, share_down }
import ./line
import ./point { Point, at, ease, mix }
import ./weave { hem_row }

const rows = hem_row + 1
const knots = (last_rib + 1) * rows

const longest_step = 1.0 / 120.0
const damping = 2.6
const pull_along_threads = 260.0
const pull_across_threads = 45.0

// Ribs may bunch up by this share of the gap between them, so one never passes another.
const most_bunching = 0.6

// A rib guides the threads beside it down to this many times its own length.
const most_overhang = 1.5

pub data Sway {
  // Both are to the right, and go rib by rib.
  offsets: List<F64> = List.filled(knots, 0.0),
  speeds: List<F64> = List.filled(knots, 0.0),
  // How long the draft has been blowing.
  seconds: F64 = 0.0,
}

// The cloth held still, in a full gust if there's a draft.
pub fn Sway.held(frame: Frame, draft: Draft?) -> Sway {
  seconds = 3.4
  var sway = Sway { offsets: goals(frame, draft, seconds), seconds }
  for _ in 0..last_rib { sway.keep_ribs_apart(frame) }
  sway
}

fn goals(frame: Frame, draft: Draft?, seconds: F64) -> List<F64> {
  air = draft else return List.filled(knots, 0.0)
  strength = gust(seconds)
  List.filled_by(knots, knot => {
    (rib, row) = (knot / rows, knot % rows)
    strength * air.pull(frame, rib, row) + air.ripple(frame, rib, row, seconds)
  })
}

pub fn Sway.advance(edit self, frame: Frame, draft: Draft?, seconds: F64) {
  @seconds = if draft is none { 0.0 } else { @seconds + seconds }
  wanted = goals(frame, draft, @seconds)
  steps = (seconds / longest_step).ceil().to_int_clamped(1, 1000)
  for _ in 0..steps {
    @step(wanted, seconds / F64(steps))
    @keep_ribs_apart(frame)
  }

  // Coming to a full stop lets the page stop painting.
  is_spent = @offsets.all(it => it.abs() < 0.15) and @speeds.all(it => it.abs() < 0.6)
  if draft is none and is_spent { self = Sway {} }
}

fn Sway.step(edit self, wanted: [F64], seconds: F64) {
  lags = List.filled_by(knots, knot => @offsets[knot] - wanted[knot])
  for rib in 0..=last_rib {
    // Row 0 is on the rail, and stays there.
    for row in 1..rows {
      knot = rib * rows + row
      along = lags[knot - 1] + lags[rib * rows + min(row + 1, hem_row)] - 2.0 * lags[knot]
      across = lags[max(rib - 1, 0) * rows + row]
        + lags[min(rib + 1, last_rib) * rows + row]
        - 2.0 * lags[knot]
      spring = mix(30.0, 9.0, share_down(row)) * lags[knot]
      force = pull_along_threads * along + pull_across_threads * across - spring
      @speeds[knot] += (force - damping * @speeds[knot]) * seconds
      @offsets[knot] += @speeds[knot] * seconds
    }
  }
}

// Knots that come too close bump, and go on together.
fn Sway.keep_ribs_apart(edit self, frame: Frame) {
  for right in rows..knots {
    left = right - rows
    overlap = @offsets[left] - @offsets[right] - most_bunching * frame.rib_gap
    if overlap <= 0.0 { continue }
    @offsets[left] -= overlap / 2.0
    @offsets[right] += overlap / 2.0
    closing = max(@speeds[left] - @speeds[right], 0.0)
    @speeds[left] -= closing / 2.0
    @speeds[right] += closing / 2.0
  }
}

// A hand that passes this point pushes the cloth there some way to the right.
pub fn Sway.push(edit self, frame: Frame, point: Point, distance: F64) {
  for knot in 0..knots {
    (rib, row) = (knot / rows, knot % rows)
    touch = ease(frame.resting_at(rib, row).distance_to(point), 220.0, 0.0) * share_down(row)
    fastest = 0.8 * frame.drop(rib) * share_down(row)
    @speeds[knot] = (@speeds[knot] + 7.0 * distance * touch).clamp(-fastest, fastest)
  }
}

// How far each rib has moved, at even levels from the rail down to the frame's depth. Threads don't
// stretch, so cloth that swings also lifts.
pub fn Sway.shifts(self, frame: Frame) -> List<List<Point>> {
  link = frame.depth / F64(hem_row)
  var shifts = List.filled(last_rib + 1, List.filled(1, at(0.0, 0.0)))
  for level in 1..rows {
    for rib, offset in @offsets_at(frame, F64(level) * link) {
      above = shifts[rib][level - 1]
      slant = (offset - above.x) / link
      shifts[rib].push(at(offset, above.y - link * (1.0 - 1.0 / (1.0 + slant * slant).sqrt())))
    }
  }

  shifts
}

// Each rib's offset at some depth below the rail. A short rib has done all of its swinging where a
// long one has only begun, which would twist the cloth between them. So the shorter gives way.
fn Sway.offsets_at(self, frame: Frame, depth: F64) -> List<F64> {
  leeway = most_bunching * frame.rib_gap
  var offsets = List.filled(last_rib + 1, 0.0)
  for placed, rib in frame.longest_first {
    longer_ribs = frame.longest_first[..placed]
    down = min(depth / frame.drop(rib), most_overhang)
    var offset = @offset_at(rib, down)

    // It strays from a longer neighbor by little more than it would if they were of one length.
    for longer in longer_ribs {
      if (rib - longer).abs() != 1 { continue }
      spread = F64(rib - longer) * (@offset_at(rib, down) - @offset_at(longer, down))
      slack = max(spread, 0.0) + leeway
      offset = offset.clamp(offsets[longer] - slack, offsets[longer] + slack)
    }

    // And it passes no longer rib.
    for longer in longer_ribs {
      limit = offsets[longer] + F64(longer - rib) * leeway
      offset = if longer < rib { max(offset, limit) } else { min(offset, limit) }
    }

    offsets[rib] = offset
  }

  offsets
}

// A rib's offset at some share of the way down it. Past its foot, it goes on as it was heading.
fn Sway.offset_at(self, rib: Int, down: F64) -> F64 {
  (row, rest) = line.locate(down * F64(hem_row), hem_row)
  mix(@offsets[rib * rows + row], @offsets[rib * rows + row + 1], rest)
}
