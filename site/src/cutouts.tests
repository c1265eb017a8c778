// These scribble outlines, and compare what's rubbed out with what can be reached from outside.
import ./helpers { Jot, tall_panel, winding }
import ./in_front { InFront }
import ./panel { Outline, Panel, Place }
import ./point { Point, at }
import ./scene
import ./sketch { Sketch }
import ./strokes { Spot, Stroke, points_of, spot_near }
import ./sway { Sway }

fn cutouts_for(spots: [Spot]) -> List<List<Point>> {
  stroke = Stroke.of(spots) else panic("it has two spots")
  panel = Panel { ..tall_panel, outlines: [Outline { stroke, place: Place {} }] }
  picture = scene.picture(Sketch { panel }, none, InFront(panel.outlines), Sway {})
  picture.cutouts.map(shape => shape.paths[0])
}

fn hide(cutouts: [List<Point>], point: Point) -> Bool {
  cutouts.any(path => winding(path, point) != 0)
}

fn side(from: Point, to: Point, point: Point) -> F64 { (to - from).sideways().dot(point - from) }

// Whether a straight step crosses the outline, which is closed.
fn crosses(outline: [Point], from: Point, to: Point) -> Bool {
  for i, a in outline {
    b = outline[(i + 1) % outline.size]
    if side(a, b, from) * side(a, b, to) < 0.0 and side(from, to, a) * side(from, to, b) <= 0.0 {
      return true
    }
  }

  false
}

// With so few places to go, an outline often retraces itself, or passes through its own corners.
type Peg = Int where 0 <= it <= 4
type Pegs = List<(Peg, Peg)> where 2 <= it.size <= 16

// Probes are 10 pixels apart, and pegs 100. No probe is on a line between two pegs.
const probes_across = 42

fn probe(column: Int, row: Int) -> Point { at(F64(column) * 10.0 + 93.7, F64(row) * 10.0 + 95.1) }

// The probes that water would reach from the top left corner.
fn flooded(outline: [Point]) -> Set<(Int, Int)> {
  var wet = Set.of([(0, 0)]), spreading: List<(Int, Int)> = [(0, 0)]
  while spreading.pop() is some((x, y)) {
    for next in [(x - 1, y), (x + 1, y), (x, y - 1), (x, y + 1)] {
      if min(next.0, next.1) < 0 or max(next.0, next.1) >= probes_across { continue }
      if wet.has(next) or crosses(outline, probe(x, y), probe(next.0, next.1)) { continue }
      wet.add(next)
      spreading.push(next)
    }
  }

  wet
}

// The pen goes from each peg to the next in this many moves, which has to divide 100.
fn expect_flood(pegs: Pegs, moves: Int) {
  corners = pegs.map(((x, y)) => Spot { x: 100 + 100 * x, y: 100 + 100 * y })
  spots = List.filled_by((pegs.size - 1) * moves + 1, i => {
    (from, to) = (corners[i / moves], corners[i.ceil_div(moves)])
    spot_near(from.point().toward(to.point(), F64(i % moves) / F64(moves)))
  })

  (outline, cutouts) = (points_of(corners), cutouts_for(spots))
  wet = flooded(outline)
  for x in 1..probes_across - 1 {
    for y in 1..probes_across - 1 {
      here = probe(x, y)

      // The tip of a narrow inlet can be open although the water doesn't get from probe to probe.
      neighbors = [probe(x - 1, y), probe(x + 1, y), probe(x, y - 1), probe(x, y + 1)]
      is_by_a_line = neighbors.any(it => crosses(outline, here, it))
      if wet.has((x, y)) or not is_by_a_line { expect hide(cutouts, here) == not wet.has((x, y)) }
    }
  }
}

test "an outline hides just what can't be reached from outside" (pegs: Pegs) {
  set_time_limit(2m)
  for moves in [1, 20] { expect_flood(pegs, moves) }
}

test "any scribble hides all that it goes round, and nothing that's in plain sight" (
  start: Jot,
  next: Jot,
  rest: [Jot],
  probes: [Jot],
) {
  jots: List<Jot> = [start, next]
  spots = (jots + rest).map(jot => Spot { x: 3 * Int(jot.x), y: 2 * Int(jot.y) })
  outline = points_of(spots)

  // Going back over a line encloses nothing more, and nothing less.
  there_and_back = cutouts_for(spots + spots[..1] + spots.reversed())
  for jot in probes + jots + rest {
    here = at(3.0 * F64(jot.x) + 1.3701, 2.0 * F64(jot.y) + 0.7103)
    is_hidden = hide(cutouts_for(spots), here)
    expect hide(there_and_back, here) == is_hidden
    if winding(outline, here) != 0 { expect is_hidden }
    for far in [at(-1.0, here.y), at(1001.0, here.y), at(here.x, -1.0), at(here.x, 751.0)] {
      if not crosses(outline, here, far) { expect not is_hidden }
    }
  }
}
