import ./cloth { Cloth }
import ./helpers { Jot, level_hem, level_rail, leftward, rightward, scribble }
import ./point { at }
import ./weave { hem_row }

const narrow_rail = [at(350.0, 100.0), at(600.0, 100.0)]
const narrow_hem = [at(350.0, 600.0), at(600.0, 600.0)]

fn blowing(from: F64, to: F64, frame: Frame) -> Draft {
  Draft([at(from, 500.0), at(to, 500.0)], frame)
}

test "the bather stands where the stroke ends, but clear of the cloth and inside the picture" {
  frame = Frame(Cloth(narrow_rail, narrow_hem))
  for (from, to, leg) in [
    (400.0, 760.0, 760.0), (400.0, 500.0, 690.0), (400.0, 990.0, 830.0), (500.0, 400.0, 260.0),
  ] {
    expect blowing(from, to, frame).leg is some(found) and found.is_near(leg, 0.01)
  }
}

test "a long stroke brings the hem to the leg, and a short one doesn't" {
  frame = Frame(Cloth(narrow_rail, narrow_hem))
  expect blowing(400.0, 760.0, frame).pull(frame, last_rib, hem_row).is_near(160.0, 0.01)
  expect 30.0 < blowing(680.0, 760.0, frame).pull(frame, last_rib, hem_row) < 70.0
}

test "cloth that hangs on both sides of the leg is drawn in from both" {
  frame = Frame(Cloth(level_rail, [level_hem[0], at(1000.0, 600.0)]))
  draft = blowing(300.0, 700.0, frame)
  expect draft.pull(frame, 4, hem_row) > 20.0 and draft.pull(frame, last_rib, hem_row) < 0.0
}

test "a draft pulls toward the leg, and leaves the rail" (
  a: Jot,
  b: Jot,
  hem: [Jot],
  stroke: [Jot],
) {
  frame = Frame(Cloth(level_rail, scribble(a, b, hem)))
  draft = Draft(scribble(b, a, stroke), frame)
  leg = draft.leg else panic("it has a bather")
  for rib in 0..=last_rib {
    expect draft.pull(frame, rib, 0) == 0.0
    for row in 0..=hem_row {
      x = frame.resting_at(rib, row).x
      expect min(x, leg) - 1e-6 <= x + draft.pull(frame, rib, row) <= max(x, leg) + 1e-6
    }
  }
}

test "with no leg, a draft blows all that's below the rail the way that it was swept" (
  a: Jot,
  b: Jot,
  hem: [Jot],
  is_leftward: Bool,
) {
  frame = Frame(Cloth(level_rail, scribble(a, b, hem)))
  draft = Draft(if is_leftward { leftward } else { rightward }, frame, has_bather: false)
  for rib in 0..=last_rib {
    expect draft.pull(frame, rib, 0) == 0.0
    for row in 1..=hem_row {
      pull = draft.pull(frame, rib, row)
      expect if is_leftward { pull < 0.0 } else { pull > 0.0 }
    }
  }
}

test "a draft never drops to nothing, or blows the other way" (tenths: u16) {
  expect 0.29 < gust(F64(tenths) / 10.0) <= 1.0
}
