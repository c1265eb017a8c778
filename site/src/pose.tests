// These check that moving cloth turns only where its hem does. A layer that crossed itself would
// run its stripes together, and show an edge where there's no fold.
import math { tau }
import ./draft { Draft }
import ./helpers { Jot, leftward, level_rail, rightward, scribble }
import ./point { at }

// A moving layer may lap over itself by a wobble more than it does at rest. It can't be none, since
// ribs lift by different amounts, and a slanting thread that lifts also moves sideways.
const wobble = 5.0

const narrow_rail = [at(300.0, 100.0), at(700.0, 100.0)]

// Four waves that reach 60 pixels up and down. A swing makes each bulge out over its neck.
fn fluted_hem(swing: F64) -> List<Point> {
  List.filled_by(241, i => {
    share = F64(i) / 240.0
    angle = share * 4.0 * tau
    at(300.0 + 400.0 * share + swing * (2.0 * angle).sin(), 580.0 + 60.0 * angle.cos())
  })
}

// Where a thread passes some height, if it does.
fn x_at(pose: Pose, thread: Int, y: F64) -> F64? {
  for row in 0..hem_row {
    (above, below) = (pose.knot(thread, row), pose.knot(thread, row + 1))
    if above.y <= y < below.y {
      return above.toward(below, (y - above.y) / (below.y - above.y)).x
    }
  }

  none
}

// The farthest that any layer goes the wrong way, along a level line at any height.
fn overlap(cloth: Cloth, pose: Pose) -> F64 {
  var worst = 0.0
  for run in cloth.runs {
    for y in 0..750 by 15 {
      var farthest = F64.min_value()
      for thread in run.strip.first..=run.strip.last {
        x = x_at(pose, thread, F64(y)) else continue
        progress = if run.is_doubled_back { -x } else { x }
        farthest = max(farthest, progress)
        worst = max(worst, farthest - progress)
      }
    }
  }

  worst
}

// How much a draft adds to that, through the rise and fall of a gust and when it's paused.
fn twist_in(draft: Draft, cloth: Cloth, frame: Frame) -> F64 {
  var sway = Sway {}, worst = overlap(cloth, Pose(cloth, frame, Sway.held(frame, draft)))
  for _ in 0..4 {
    for _ in 0..6 { sway.advance(frame, draft, 0.2) }
    worst = max(worst, overlap(cloth, Pose(cloth, frame, sway)))
  }

  worst - overlap(cloth, Pose(cloth, frame, Sway {}))
}

// The worse of that with a bather and with none.
fn twist(cloth: Cloth, stroke: [Point]) -> F64 {
  frame = Frame(cloth)
  toward_a_leg = twist_in(Draft(stroke, frame), cloth, frame)
  max(toward_a_leg, twist_in(Draft(stroke, frame, has_bather: false), cloth, frame))
}

test "on a deeply fluted hem, a fold's edge stays on its turn in a strong draft" {
  cloth = Cloth(narrow_rail, fluted_hem(each(0.0, 12.0, 30.0)))
  expect twist(cloth, each(leftward, rightward)) < wobble
}

test "short cloth doesn't blow through the long cloth beside it" {
  zigzag = List.filled_by(6, i => at(300.0 + 80.0 * F64(i), if i % 2 == 0 { 650.0 } else { 450.0 }))
  expect twist(Cloth(narrow_rail, zigzag), each(leftward, rightward)) < wobble
}

test "a short corner doesn't blow out of its fold" {
  rail = [at(384.0, 135.0), at(708.0, 172.0)]
  hem = [at(308.0, 529.0), at(389.0, 555.0), at(471.0, 433.0), at(552.0, 690.0), at(634.0, 464.0)]
  expect twist(Cloth(rail, hem), rightward) < wobble
}

test "a hem that climbs steeply at its end is twisted by less than a wobble" {
  hem = [at(106.0, 466.5), at(591.0, 720.0), at(738.0, 337.5)]
  expect twist(Cloth(level_rail, hem), leftward) < wobble
}

test "under a steep or a sagging rail, a fold's edge stays on its turn in a strong draft" {
  rail: List<Point> = each(
    [at(300.0, 60.0), at(700.0, 360.0)],
    [at(300.0, 360.0), at(700.0, 60.0)],
    [at(300.0, 60.0), at(500.0, 260.0), at(700.0, 60.0)],
  )
  expect twist(Cloth(rail, fluted_hem(30.0)), each(leftward, rightward)) < wobble
}

test "a fold's edge stays on its turn while a hand shakes the cloth" {
  cloth = Cloth(narrow_rail, fluted_hem(each(0.0, 12.0, 30.0)))
  frame = Frame(cloth)
  at_rest = overlap(cloth, Pose(cloth, frame, Sway {}))
  var sway = Sway {}
  for step in 0..60 {
    angle = F64(step) / 10.0
    sway.push(frame, at(500.0 + 300.0 * angle.sin(), 550.0), 30.0 * angle.cos())
    sway.advance(frame, none, 0.016)
    if step % 10 == 9 {
      expect overlap(cloth, Pose(cloth, frame, sway)) - at_rest < wobble
    }
  }
}

// A hem that crosses the picture, and at each step may climb 380 pixels or go back 130.
type Jogs = List<(i8, u8)> where 2 <= it.size <= 10

test "no ragged hem is twisted by a draft" (jogs: Jogs, is_leftward: Bool) {
  set_time_limit(2m)
  hem = List.filled_by(jogs.size, i => {
    (aside, up) = jogs[i]
    at(200.0 + 600.0 * F64(i) / F64(jogs.size - 1) + F64(aside), 720.0 - 1.5 * F64(up))
  })

  expect twist(Cloth(level_rail, hem), if is_leftward { leftward } else { rightward }) < wobble
}

test "once a draft has set in, the cloth's corner stays on the leg's side of where it was drawn" {
  (stroke, corner) = each((leftward, 0), (rightward, last_thread))
  cloth = Cloth(narrow_rail, fluted_hem(30.0))
  frame = Frame(cloth)
  draft = Draft(stroke, frame)
  leg = draft.leg else panic("it has a bather")
  resting = cloth.fibers[corner].foot.x
  var sway = Sway {}, shares = List<F64>()
  for _ in 0..100 {
    sway.advance(frame, draft, 0.2)
    x = Pose(cloth, frame, sway).knot(corner, hem_row).x
    shares.push((x - resting) / (leg - resting))
  }

  // These are shares of the way to the leg. Ripples and the cloth's own swing come on top of the
  // pull, and carry it as much as a quarter past.
  expect shares[5..].all(share => 0.0 < share < 1.3) and shares.any(share => share > 0.9)
}

test "with no leg, the whole hem stays downwind of where it was drawn, in gusts and in lulls" {
  (stroke, heading) = each((leftward, -1.0), (rightward, 1.0))
  cloth = Cloth(narrow_rail, fluted_hem(30.0))
  frame = Frame(cloth)
  draft = Draft(stroke, frame, has_bather: false)
  var sway = Sway {}
  for step in 0..100 {
    sway.advance(frame, draft, 0.2)
    if step < 5 { continue }
    pose = Pose(cloth, frame, sway)
    for thread, fiber in cloth.fibers {
      expect (pose.knot(thread, hem_row).x - fiber.foot.x) * heading > 0.0
    }
  }
}

test "every thread rests between its two ends, and stays on the rail in a draft" (
  a: Jot,
  b: Jot,
  rail: [Jot],
  hem: [Jot],
) {
  cloth = Cloth(scribble(a, b, rail), scribble(b, a, hem))
  frame = Frame(cloth)
  resting = Pose(cloth, frame, Sway {})
  blown = Pose(cloth, frame, Sway.held(frame, Draft(rightward, frame)))
  for thread, fiber in cloth.fibers {
    expect resting.knot(thread, hem_row).distance_to(fiber.foot) < 1e-6
    expect resting.knot(thread, 0) == fiber.top and blown.knot(thread, 0) == fiber.top
  }
}
