import ./helpers { Jot, tall_panel }
import ./point { Point, at }
import ./strokes { spot_near }

fn across(from: Int, to: Int, y: Int) -> List<Spot> { [Spot { x: from, y }, Spot { x: to, y }] }

fn hung() -> Sketch {
  Sketch {}.redrawn(:rail, across(200, 800, 100)).redrawn(:hem, across(200, 800, 500))
}

test "lines that can't hold cloth are refused" {
  expect hung().redrawn(:rail, [Spot { x: 5, y: 5 }]) fails Refusal.short_rail
  expect hung().redrawn(:rail, across(200, 249, 100)) fails Refusal.short_rail
  expect hung().redrawn(:hem, across(200, 249, 500)) fails Refusal.short_hem
  expect hung().redrawn(:hem, across(200, 800, 140)) fails Refusal.high_hem
  expect Sketch {}.redrawn(:hem, across(200, 800, 500)) fails Refusal.no_rail
  expect Sketch {}.redrawn(:draft, across(200, 800, 500)) fails Refusal.no_cloth
  expect hung().redrawn(:draft, across(200, 239, 500)) fails Refusal.short_draft
}

test "a new rail keeps the hem, unless it's drawn below it" {
  expect hung().redrawn(:rail, across(300, 400, 300)).hem == hung().hem
  expect hung().redrawn(:rail, across(300, 400, 600)).hem is none
}

test "a rail that removes the hem removes the draft too" {
  blown = hung().redrawn(:draft, across(200, 800, 400))
  expect blown.redrawn(:rail, across(300, 400, 300)).draft == blown.draft
  expect blown.redrawn(:rail, across(300, 400, 600)).draft is none
}

test "a new line has new folds, so none of them starts out turned" {
  turned = Sketch { ..hung(), turned: [0] }
  expect turned.redrawn(each(Part.rail, Part.hem), across(200, 700, 300)).turned.is_empty()
}

fn through(corners: [(Int, Int)]) -> List<Spot> { corners.map(((x, y)) => Spot { x, y }) }

fn under(rail: [(Int, Int)], hem: [(Int, Int)]) -> Sketch {
  Sketch {}.redrawn(:rail, through(rail)).redrawn(:hem, through(hem))
}

fn feet_of(sketch: Sketch) -> List<Point> {
  (some(rail), some(hem)) = (sketch.rail, sketch.hem) else panic("a line is missing")
  Cloth(points_of(rail), points_of(hem)).fibers.map(fiber => fiber.foot)
}

test "a hem inside a peaked rail is refused, and one below it hangs as it was drawn" {
  peaked = [(200, 450), (500, 100), (800, 450)]
  expect under(peaked, [(350, 350), (650, 350)]) fails Refusal.unreached_hem
  expect feet_of(under(peaked, [(200, 650), (800, 650)])).all(foot => foot.y.is_near(650.0, 0.01))
}

test "under a sloping rail, a hem is lowered by up to 30 pixels and refused past that" {
  sloping = [(200, 100), (800, 400)]
  y = each(400, 386)
  expect feet_of(under(sloping, [(200, y), (500, y)])).last() is some(end)
    and end.y.is_near(416.0, 0.01)
  expect under(sloping, [(200, y - 30), (500, y - 30)]) fails Refusal.unreached_hem
  expect under(sloping, [(200, 385), (500, 385)]) fails Refusal.unreached_hem
}

test "a hem may rise to the rail, but not far above it" {
  level = [(200, 200), (800, 200)]
  expect under(level, [(200, 600), (600, 600), (800, each(200, 186))]).hem is not none
  expect under(level, [(200, 600), (600, 600), (800, each(185, 60))]) fails Refusal.unreached_hem
}

test "a narrow spike is judged by its tip" {
  (tip, is_taken) = each((187, true), (185, false))
  corners = [at(200.0, 500.0), at(490.0, 500.0), at(500.0, F64(tip)), at(510.0, 500.0)]
  spike = line.respaced(corners[..3], 90) + line.respaced(corners[2..] + [at(800.0, 500.0)], 90)
  bare = Sketch {}.redrawn(:rail, across(200, 800, 200))
  expect ((bare.redrawn(:hem, spike.map(spot_near)).hem is not none) catch _ { false }) == is_taken
}

type Bends = List<Jot> where it.size <= 4

// A line as a pen reports it, from one side of the picture toward the other. It's at most 255 high.
fn penned(ends: (Jot, Jot), bends: Bends, top: Int) -> List<Spot> {
  corners = [at(F64(ends.0.x), F64(ends.0.y))]
    + bends.map(bend => at(3.9 * F64(bend.x), F64(bend.y)))
    + [at(400.0 + 2.0 * F64(ends.1.x), F64(ends.1.y))]
  points = line.respaced(corners, (line.length(corners) / 4.0).to_int_clamped(2, 1500))
  points.map(point => spot_near(at(point.x, point.y + F64(top))))
}

// How far the cloth hangs below the nearest of the pen's spots that are over it, at worst. The
// spots are 4 pixels apart, and smoothing moves a sharp corner by about as much.
fn sag(sketch: Sketch, hem: [Spot]) -> F64 {
  gaps = feet_of(sketch).map(foot => {
    over = points_of(hem).filter(spot => spot.x.is_near(foot.x, 6.0))
    over.map(spot => foot.y - spot.y).min() else panic("the cloth is far to the side of the hem")
  })

  gaps.max() else panic("cloth has threads")
}

test "the highest hem that a rail takes hangs within 30 pixels of the pen, whichever came first" (
  rail: ((Jot, Jot), Bends),
  hem: ((Jot, Jot), Bends),
) {
  set_time_limit(2m)
  bare = Sketch {}.redrawn(:rail, penned(rail.0, rail.1, 100))
  for top in 0..=420 by 15 {
    spots = penned(hem.0, hem.1, top)
    rehung = Sketch { hem: Stroke.of(spots) }.redrawn(:rail, penned(rail.0, rail.1, 100))
    hung = bare.redrawn(:hem, spots) catch _ {
      // Any hem that's well below all of the rail will do.
      expect top < 420 and rehung == bare
      continue
    }

    expect sag(hung, spots) <= 30.5 and rehung == hung
    return
  }
}

test "a hem is refused for a single thread that would hang 36 pixels low, from a steep rail" {
  corner = Jot { x: 0, y: 0 }
  bare = Sketch {}.redrawn(:rail, penned((corner, corner), [Jot { x: 1, y: 253 }, corner], 100))
  expect bare.redrawn(:hem, across(1, 400, 270)) fails Refusal.unreached_hem
}

test "a sketch that was saved before there were panels has none" {
  saved = `{"rail":[{"x":200,"y":100},{"x":800,"y":100}],"hem":null,"pattern":"dots"}`
  expect json.decode<Sketch>(saved) == Sketch { rail: across(200, 800, 100), pattern: :dots }
}

test "an outline is at least 10 pixels wide and tall, and a panel takes twenty" {
  var sketch = Sketch { panel: tall_panel }
  expect sketch.outlined(through([(50, 50)])) fails Refusal.small_outline
  expect sketch.outlined(through([(50, 50), (59, 50), (59, 300)])) fails Refusal.small_outline
  expect sketch.outlined(through([(50, 50), (300, 50), (300, 59)])) fails Refusal.small_outline

  smallest = through([(60, 60), (50, 60), (50, 50)])
  expect hung().outlined(smallest) fails Refusal.no_panel
  for _ in 0..20 { sketch = sketch.outlined(smallest) }
  expect sketch.outlined(smallest) fails Refusal.extra_outline
}
