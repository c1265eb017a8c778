// These hang skirts whose hems go all the way round, and look for the far half through the near.
import json
import math { tau }
import random
import test_tabs { open_blank_tab, wait }
import ./captions { summary }
import ./cloth { Cloth }
import ./colors { colors_at }
import ./draft { Draft }
import ./drape { Drape, Viewpoint }
import ./frame { Frame }
import ./helpers { leftward, rightward, winding }
import ./lighting { bands_in }
import ./line
import ./point { Point, at }
import ./pose { Pose }
import ./sketch { Sketch }
import ./strokes { Stroke, spot_near }
import ./sway { Sway }
import ./weave { hem_row, last_thread }

const waist = [at(420.0, 150.0), at(580.0, 150.0)]

// A wavy ellipse round (500, 560). As it stands, it begins at the left with its lower half.
data Skirt {
  flutes: F64,
  swing: F64,
  height: F64 = 15.0,
  phase: F64 = 0.0,
  start: F64 = 0.0,
  turns: F64 = 0.97,
  tilt: F64 = 0.0,
}

fn Skirt.hem_at(self, t: F64) -> Point {
  (around, flute) = (@start + @turns * tau * t, @phase + @flutes * tau * t)
  x = -280.0 * around.cos() + @swing * (2.0 * flute).sin()
  y = @tilt * x + 90.0 * around.sin() + @height * flute.cos()
  at((500.0 + x).round(), (560.0 + y).round())
}

fn Skirt.hem(self) -> List<Point> { List.filled_by(601, step => @hem_at(F64(step) / 600.0)) }

// At rest, and in a full gust from each side.
fn poses(cloth: Cloth) -> List<Pose> {
  frame = Frame(cloth)
  drafts = [none, some(Draft(leftward, frame)), some(Draft(rightward, frame))]
  drafts.map(draft => Pose(cloth, frame, Sway.held(frame, draft)))
}

// The spots of the near threads that any of the far threads are painted over.
fn showing_through(drape: Drape, is_near: fn(Int) -> Bool, is_far: fn(Int) -> Bool) -> List<Point> {
  var covered = List<Point>()
  for pose in poses(drape.cloth) {
    far = drape.layers.map(layer => bands_in(layer.strip, is_far).map(band => pose.outline(band)))
    for i, layer in drape.layers {
      later = far[i + 1..].flat_map(outlines => outlines)
      for thread in layer.strip.first..layer.strip.last by 3 {
        if not is_near(thread) { continue }
        for row in 1..hem_row by 3 {
          spot = pose.place(at(F64(thread) + 0.5, F64(row)))
          if later.any(outline => winding(outline, spot) != 0) { covered.push(spot) }
        }
      }
    }
  }

  covered
}

fn thread_at(cloth: Cloth, foot: Point) -> Int {
  threads = List.filled_by(last_thread, thread => thread)
  threads.min_by(thread => cloth.fibers[thread].foot.distance_to(foot)) else panic("it has threads")
}

// Where cloth whose hem has t over 0.55 is painted over cloth whose hem has t from 0.1 to 0.45.
fn sticks_from_above(skirt: Skirt, turned: [Int] = []) -> List<Point> {
  cloth = Cloth(waist, skirt.hem())
  [from, to, far] = [0.1, 0.45, 0.55].map(t => thread_at(cloth, skirt.hem_at(t))) else panic("3")
  drape = Drape(cloth, :above, turned, 8)
  showing_through(drape, thread => from <= thread <= to, thread => thread > far)
}

test "from above, the back of a round skirt is hidden by its front, in a draft too" {
  expect sticks_from_above(Skirt { flutes: 6.0, swing: 12.0 }) == []
  expect sticks_from_above(Skirt { flutes: 10.0, swing: 20.0 }) == []
}

test "no stick is inked across the skirt on the page" with test_tabs {
  set_time_limit(2m)
  hem = Skirt { flutes: 6.0, swing: 12.0 }.hem()
  sketch = Sketch { rail: Stroke.of(waist.map(spot_near)), hem: Stroke.of(hem.map(spot_near)) }
  tab = open_blank_tab()
  tab.set_reduced_motion(true)
  tab.visit("/")
  tab.store(:local, "sketch", json.encode(sketch))
  tab.click("From above")
  wait(200ms)
  expect summary(tab) == "1 fold, 20 stripes"
  expect colors_at(tab, List.filled_by(30, i => (372 + i, 338))).all(color => color.r > 130)
}

test "flutes of any size leave no stick" {
  flutes = F64(each(6..=26)) / 2.0
  skirt = Skirt { flutes, swing: each(4.0, 12.0, 20.0, 28.0), height: each(8.0, 15.0, 24.0) }
  expect sticks_from_above(skirt) == []
}

test "turning a flute of the near half brings no stick back" {
  expect sticks_from_above(Skirt { flutes: 10.0, swing: 20.0 }, turned: [each(0..=4)]) == []
}

// A plain ellipse that runs on past its start, outside of it.
fn spiral_order(turns: F64, viewpoint: Viewpoint) -> List<Int> {
  hem = List.filled_by(601, step => {
    (t, around) = (F64(step) / 600.0, turns * tau * F64(step) / 600.0)
    at(500.0 - (260.0 + 20.0 * t) * around.cos(), 560.0 + (70.0 + 20.0 * t) * around.sin())
  })

  Drape(Cloth(waist, hem), viewpoint, [], 8).layers.map(layer => layer.number)
}

test "from above, a tip that runs on is tucked in, and the flap of a wrapped skirt isn't" {
  expect spiral_order(1.08, :above) == [1, 2, 0]
  expect spiral_order(1.3, :above) == [1, 0, 2]
}

test "from below, a tip that runs on hides none of the hem" {
  expect spiral_order(1.08, :below) == [2, 0, 1]
}

// It may begin anywhere, go either way, swing to one side, and stop short or run on.
fn any_skirt(seed: u64) -> Skirt {
  var rng = random.new(seed)
  Skirt {
    flutes: 3.0 + 10.0 * rng.float(),
    swing: 30.0 * rng.float(),
    height: 25.0 * rng.float(),
    phase: tau * rng.float(),
    start: if rng.chance(0.3) { 0.0 } else { tau * rng.float() },
    turns: (0.9 + 0.13 * rng.float()) * (if rng.chance(0.5) { 1.0 } else { -1.0 }),
    tilt: 0.5 * rng.float() - 0.25,
  }
}

// How far a thread's foot is below the line through the skirt's sides.
fn Skirt.depth_at(self, cloth: Cloth, thread: Int) -> F64 {
  foot = cloth.fibers[thread].foot
  foot.y - 560.0 - @tilt * (foot.x - 500.0)
}

// The flutes at the sides belong to neither half, so a half begins 40 pixels from that line. And a
// layer is painted whole, so one that goes round a side counts only if it's mostly in the near
// half.
test "from either view, the far half of any round skirt is hidden by the near half" (
  seed: u64,
  half_waist: u8,
  viewpoint: Viewpoint,
) {
  set_time_limit(2m)
  skirt = any_skirt(seed)
  reach = 30.0 + F64(half_waist) / 2.0
  cloth = Cloth([at(500.0 - reach, 150.0), at(500.0 + reach, 150.0)], skirt.hem())
  toward = if viewpoint == :above { 1.0 } else { -1.0 }
  nearness = List.filled_by(last_thread, thread => toward * skirt.depth_at(cloth, thread))
  var halves = List<Int>()
  for run in cloth.runs {
    layer = nearness[run.strip.first..run.strip.last]
    (is_ahead, is_behind) = (layer.sum() / F64(layer.size) > 20.0, layer.all(it => it < 0.0))
    for it in layer {
      halves.push(
        if is_ahead and it > 40.0 { 1 } else if is_behind and it < -40.0 { -1 } else { 0 }
      )
    }
  }

  drape = Drape(cloth, viewpoint, [], 8)
  expect showing_through(drape, thread => halves[thread] > 0, thread => halves[thread] < 0) == []
}
