// Hangs the cloth between a rail and a hem, by finding where each thread begins and ends.
//
// The hem's forward travel is shared out along the rail, and its backward travel gets next to none
// of it. So a stretch that doubles back narrows to a point at the rail, and each turn of the hem
// runs up one thread as the edge of a fold.
import ./line
import ./overlaps { Overlaps }
import ./point { Point, at, mix }
import ./runs { Run, covers_the_cloth, find_runs, reach }
import ./weave { Thread, last_thread }

// A hem's waves are seen almost edge on, so they hold this much more cloth than they seem to.
const foreshortening = 1.9

// Threads leave the rail at a slant and come to hang straighter. Theirs is a power curve, because
// every thread then meets its neighbors at the same angle all the way up, and no fold twists.
const flare = 0.82

// Even cloth that's tucked into a pleat takes a little of the rail, so no stripe dwindles away.
const least_rail = 0.03

const shortest_drop = 16.0

pub data Fiber {
  top: Point,
  foot: Point,
  // From 0 at the rail's left end to 1 at its right.
  along_rail: F64,
}

pub type Cloth {
  pub readonly rail: List<Point>,
  pub readonly fibers: List<Fiber>,
  pub readonly runs: List<Run>,
  pub readonly overlaps: Overlaps,
}
  claim @fibers.size == last_thread + 1
  claim reach(@runs, last_thread) and covers_the_cloth(@runs)
  claim hang_down(@fibers)
  claim @overlaps.counts.size == @runs.size

// Whether no thread's foot is higher than its top.
spec fn hang_down(fibers: [Fiber]) -> Bool {
  every fiber in fibers { not (fiber.foot.y < fiber.top.y) }
}

// Either line may have been drawn in either direction.
pub fn Cloth.new(drawn_rail: [Point], drawn_hem: [Point]) -> Cloth {
  rail = tidy_rail(drawn_rail)
  fibers = settle(rail, tidy_hem(curve_of(drawn_hem), rail))
  progress = line.running_totals(advances(fibers)).map(total => tenths(total))
  runs = find_runs(progress)
  overlaps = Overlaps(fibers.map(it => it.foot), fibers.map(it => it.heading()), runs)
  Cloth { rail, fibers, runs, overlaps }
}

// The farthest that any point of a drawn hem hangs below where it was drawn.
pub fn lowering(drawn_rail: [Point], drawn_hem: [Point]) -> F64 {
  rail = tidy_rail(drawn_rail)
  curve = curve_of(drawn_hem)
  hem = tidy_hem(curve, rail)
  feet = settle(rail, hem).map(fiber => fiber.foot)
  passed = line.running_totals(line.steps(hem).map(cloth_in))

  // The drawn line again, with the share of the cloth that it has passed in place of its x. These
  // points are much closer together than the hem's, so as not to miss the tip of a spike.
  drawn = line.respaced(curve, 6 * hem.size)
  trail = List.filled_by(drawn.size, n => {
    (i, rest) = line.locate(F64(n * (hem.size - 1)) / F64(drawn.size - 1), hem.size - 1)
    at(mix(passed[i], passed[i + 1], rest) / passed[hem.size - 1], drawn[n].y)
  })

  // Under a very steep rail, one thread can hang lower than its neighbors, so each is measured too.
  at_threads = line.respaced_by(trail, feet.size, step => step.x)
  drops = (trail + at_threads).map(point => line.point_along(feet, point.x).y - point.y)
  drops.max() else panic("a hem has points")
}

fn tenths(pixels: F64) -> i32 {
  i32((pixels * 10.0).round().to_int() else panic("a hem has a finite length"))
}

fn left_to_right(drawn: [Point]) -> List<Point> {
  if drawn[0].x <= drawn[drawn.size - 1].x { drawn } else { drawn.reversed() }
}

// A rail runs from the first of its two far ends that the pen reached to the other. It can't double
// back, so where it does, only its first pass counts.
pub fn tidy_rail(drawn: [Point]) -> List<Point> {
  (left, right) = line.extent(drawn)
  start = drawn.find_where(it => it.x == left or it.x == right) else panic("a line has ends")
  heading = if drawn[start].x == left { 1.0 } else { -1.0 }
  var kept: List<Point> = [drawn[start], drawn[start]]
  for point in drawn[start..] {
    if (point.x - kept[kept.size - 1].x) * heading > 0.0 { kept.push(point) }
  }

  if heading < 0.0 { kept.reverse() }
  line.respaced(line.smoothed(line.respaced(kept, 80), 30), 80)
}

// The rail's height above some x, or that of its nearer end.
pub fn rail_height(rail: [Point], x: F64) -> F64 {
  rail[min(rail.partition_point(point => point.x < x), rail.size - 1)].y
}

fn curve_of(drawn_hem: [Point]) -> List<Point> { line.curve_through(left_to_right(drawn_hem)) }

// Its points stand for even steps along the curve. Where that strays above the rail, it's brought
// back under.
fn tidy_hem(curve: [Point], rail: [Point]) -> List<Point> {
  even = line.respaced(curve, (line.length(curve) / 3.0).to_int_clamped(8, 4000))
  hanging = even.map(point => at(point.x, max(point.y, rail_height(rail, point.x) + shortest_drop)))
  line.smoothed(hanging, 6)
}

fn cloth_in(step: Point) -> F64 { step.x.hypot(step.y * foreshortening) }

// Which way is forward depends on how the threads slant, and that depends on where they're hung.
// A few rounds settle both.
fn settle(rail: [Point], hem: [Point]) -> List<Fiber> {
  feet = line.respaced_by(hem, last_thread + 1, cloth_in)
  var fibers = hang(rail, feet, line.steps(feet).map(step => step.x))
  for _ in 0..4 { fibers = hang(rail, feet, advances(fibers)) }
  fibers
}

// A thread that slants from a low part of the rail may end below the hem that was drawn.
fn hang(rail: [Point], hem: [Point], advances: [F64]) -> List<Fiber> {
  claim result.size == hem.size and hang_down(result)

  step = line.length(hem) / F64(last_thread)
  totals =
    line.running_totals(advances.map(advance => max(advance, 0.0) + least_rail * step + 1e-6))
  List.filled_by(hem.size, thread => {
    along_rail = totals[thread] / totals[last_thread]
    top = line.point_along(rail, along_rail)
    Fiber { top, foot: at(hem[thread].x, max(hem[thread].y, top.y + shortest_drop)), along_rail }
  })
}

// The way that the thread is heading when it reaches the hem.
fn Fiber.heading(self) -> Point { at((@foot.x - @top.x) * flare, @foot.y - @top.y).direction() }

// The hem's step from one thread to the next, as x across the threads and y down them.
fn stride(fibers: [Fiber], thread: Int) -> Point {
  step = fibers[thread + 1].foot - fibers[thread].foot
  heading = fibers[thread].heading()
  at(step.dot(heading.sideways()), step.dot(heading))
}

fn advances(fibers: [Fiber]) -> List<F64> {
  List.filled_by(last_thread, thread => stride(fibers, thread).x)
}

// The hem's step after each thread, as x across the cloth and y in depth. That's toward a viewer
// who is above the hem, and away from one who is below it. A slope that lasts for several folds is
// mostly how the cloth was cut, so little of it counts as depth.
pub fn Cloth.strides(self) -> List<Point> {
  strides = List.filled_by(last_thread, thread => stride(@fibers, thread))
  cut = line.averaged(strides.map(it => it.y), reach: 110)
  List.filled_by(last_thread, i => at(strides[i].x, (strides[i].y - 0.8 * cut[i]) * foreshortening))
}

// How far a thread has moved from its top's x to its foot's, at some share of the way down.
pub fn spread_at(down: F64) -> F64 { down.pow(flare) }

// How far the thread hangs below its top. One that doesn't is counted as a pixel long.
pub fn Fiber.drop(self) -> F64 { max(@foot.y - @top.y, 1.0) }

pub fn Fiber.resting_at(self, down: F64, spread: F64) -> Point {
  at(mix(@top.x, @foot.x, spread), mix(@top.y, @foot.y, down))
}

// Each stretch of the hem that doubles back is one fold.
pub fn Cloth.fold_count(self) -> Int { @runs.count(run => run.is_doubled_back) }
