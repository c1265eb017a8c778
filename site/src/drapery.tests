// These hold the shapes that get painted to the page's rules, while the cloth moves.
import ./cloth { Cloth }
import ./curtain { Curtain }
import ./draft { Draft }
import ./drape { Viewpoint }
import ./frame { Frame }
import ./helpers {
  Jot, leftward, level_hem, level_rail, looping_hem, pleated_hem, rightward, scribble, winding,
}
import ./line
import ./point { at }
import ./shapes { ink }
import ./stripes { StripeCount, stripes }
import ./sway { Sway }
import ./weave { Strip, hem_row, last_thread }

const red = Palette.tomato.print
const cream = Palette.tomato.ground

fn hang(
  rail: [Point],
  hem: [Point],
  stroke: [Point],
  viewpoint: Viewpoint,
  count: StripeCount,
) -> Curtain {
  cloth = Cloth(rail, hem)
  frame = Frame(cloth)
  drapery = Drapery(Drape(cloth, viewpoint, [], count), :stripes, :tomato, -35)
  Curtain { drapery, draft: Draft(stroke, frame), frame }
}

// Poses from the rise and fall of a gust.
fn poses(curtain: Curtain, count: Int) -> List<Pose> {
  var sway = Sway {}, seen = List<Pose>()
  for _ in 0..count {
    for _ in 0..8 { sway.advance(curtain.frame, curtain.draft, 0.2) }
    seen.push(curtain.pose(sway))
  }

  seen
}

// The last shape in one of these colors to be painted over a point.
fn seen_at(shapes: [Shape], colors: [Str], point: Point) -> read Shape? {
  shapes.last_where(
    shape => colors.has(shape.color) and shape.paths.sum(path => winding(path, point)) != 0
  )
}

test "a line across waving cloth always crosses every stripe once" {
  curtain = hang(level_rail, looping_hem(3, 5.0), each(leftward, rightward), :below, 9)
  for pose in poses(curtain, 4) {
    shapes = curtain.drapery.draw(pose)
    for y in [105.0, 300.0, 480.0] {
      is_red = List.filled_by(250, i => seen_at(shapes, [red], at(4.0 * F64(i), y)) is not none)
      expect List.filled_by(249, i => is_red[i + 1] and not is_red[i]).count(it => it) == 9
    }
  }
}

test "on folded cloth, a stripe can be followed from rail to hem unless another layer covers it" {
  curtain = hang(level_rail, looping_hem(4, 45.0), rightward, each(Viewpoint.all), 7)
  for pose in poses(curtain, 3) {
    shapes = curtain.drapery.draw(pose)
    var in_view = 0
    for stripe in stripes(7) {
      thread = (stripe.first + stripe.last) / 2
      for row in 0..hem_row {
        point = pose.place(at(F64(thread) + 0.5, F64(row) + 0.5))
        layer = seen_at(shapes, [cream], point) else panic("there's a hole in the cloth")
        if not layer.paths[0].has(pose.knot(thread, hem_row)) { continue }
        expect seen_at(shapes, [red, cream], point)?.color == red
        in_view += 1
      }
    }

    expect in_view >= 3 * hem_row
  }
}

test "the same layer of a pleat is in front from the rail to the hem, in every pose" {
  // The first layer has the cloth's left edge, and the last has its right.
  (viewpoint, edge) = each((Viewpoint.below, 720), (Viewpoint.above, 0))
  curtain = hang(level_rail, pleated_hem, each(leftward, rightward), viewpoint, 8)
  tucked = curtain.cloth().runs[1].strip
  for pose in poses(curtain, 4) {
    shapes = curtain.drapery.draw(pose)
    for row in 1..=17 {
      inside = pose.knot((tucked.first + tucked.last) / 2, row)
      front = seen_at(shapes, [cream], inside) else panic("there's a hole in the cloth")
      expect front.paths[0].has(pose.knot(edge, hem_row))
    }
  }
}

test "whatever is drawn, all the stripes are painted, each hooked to the rail" (
  ends: (Jot, Jot),
  rail: [Jot],
  hem: [Jot],
  stroke: [Jot],
  viewpoint: Viewpoint,
  count: StripeCount,
) {
  set_time_limit(2m)
  (a, b) = ends
  curtain =
    hang(scribble(a, b, rail), scribble(b, a, hem), scribble(a, b, stroke), viewpoint, count)
  pose = poses(curtain, 1)[0]
  shapes = curtain.drapery.draw(pose)
  expect shapes.all(shape => shape.paths.all(path => path.all(point => point.length() < 3000.0)))

  // A part begins with its first thread, from rail to hem. The first thread of a stripe begins one.
  // The other paths in that color are laps, which go round twice.
  paths = shapes.filter(shape => shape.color == red).flat_map(shape => shape.paths)
  parts = paths.filter(path => path[..path.size / 2] != path[path.size / 2..])
  for stripe in stripes(count) {
    expect parts.any(part => part[..=hem_row] == pose.thread(stripe.first))
    expect pose.knot(stripe.first, 0).distance_to(curtain.cloth().fibers[stripe.first].top) < 1e-6
  }

  // Each part goes along the hem and back along the rail, so its size tells its width.
  expect parts.sum(part => part.size / 2 - hem_row) == stripes(count).sum(it => it.last - it.first)
}

test "whatever is drawn, there's no hole in the cloth and no gap in a stripe" (
  ends: (Jot, Jot),
  rail: [Jot],
  hem: [Jot],
  stroke: [Jot],
) {
  set_time_limit(2m)
  (a, b) = ends
  curtain = hang(scribble(a, b, rail), scribble(b, a, hem), scribble(a, b, stroke), :below, 6)
  pose = poses(curtain, 1)[0]
  shapes = curtain.drapery.draw(pose)
  for thread in 0..last_thread by 47 {
    for row in 0..hem_row by 3 {
      (top, left, right) =
        (pose.knot(thread, row), pose.knot(thread, row + 1), pose.knot(thread + 1, row))

      // Cloth that's seen edge on has no inside.
      if (left - top).sideways().dot(right - top).abs() < 0.001 { continue }
      point = (top + left + right) * (1.0 / 3.0)
      expect seen_at(shapes, [cream], point) is not none
      if stripes(6).any(stripe => stripe.covers(thread)) {
        expect seen_at(shapes, [red], point) is not none
      }
    }
  }
}

test "a fold's edge is inked all the way up, over the layer in front" {
  viewpoint = each(Viewpoint.all)
  curtain = hang(level_rail, pleated_hem, rightward, viewpoint, 8)
  pose = poses(curtain, 2)[1]
  fills = curtain.drapery.draw(pose).filter(shape => shape.brush == :fill)
  Strip { first, last } = curtain.cloth().runs[1].strip
  (in_view, hidden) = if viewpoint == :below { (last, first) } else { (first, last) }
  for row in 2..=16 {
    expect seen_at(fills, [red, cream, ink], pose.knot(in_view, row))?.color == ink
    expect seen_at(fills, [red, cream, ink], pose.knot(hidden, row))?.color != ink
  }
}

test "each layer's dots are painted with that layer" {
  curtain = hang(level_rail, pleated_hem, rightward, :above, 12)
  shapes = Drapery(curtain.drapery.drape, :dots, :tomato, -35).draw(curtain.pose(Sway {}))
  expect shapes.count(shape => shape.color == red) == 3
  for i, dots in shapes {
    if dots.color != red { continue }
    (left, right) = line.extent(shapes[i - 1].paths[0])
    expect dots.paths.all(dot => dot.all(point => left - 0.1 <= point.x <= right + 0.1))
  }
}

test "there are as many columns of dots as were asked for, and each goes down to the hem" {
  count: StripeCount = each(4, 21, 36)
  curtain = hang(level_rail, level_hem, rightward, :below, count)
  shapes = Drapery(curtain.drapery.drape, :dots, :tomato, -35).draw(curtain.pose(Sway {}))
  dots = shapes.filter(shape => shape.color == red).flat_map(shape => shape.paths)
  gap = 600.0 / F64(count)
  columns = List.filled_by(count, n => {
    dots.filter(dot => dot[6].x.is_near(200.0 + gap * (F64(n) + 0.5), 1.0))
  })

  expect columns.sum(column => column.size) == dots.size
  expect columns.all(column => column.any(dot => dot[6].y > 600.0 - gap))
}

test "checks have all of the stripes, and the bands go over them" {
  curtain = hang(level_rail, pleated_hem, rightward, :below, 12)
  pose = poses(curtain, 1)[0]
  striped = curtain.drapery.draw(pose).filter(shape => shape.color == red)
  checked = Drapery(curtain.drapery.drape, :checks, :tomato, -35)
    .draw(pose)
    .filter(shape => shape.color == red)
  expect striped.size == 3 and checked.size == 6
  for i, shape in striped {
    expect checked[2 * i].paths == shape.paths and checked[2 * i + 1].paths.size >= 4
  }
}

test "the inside of a pleat gets more washes of shade than the cloth beside it" {
  curtain = hang(level_rail, pleated_hem, rightward, :below, 8)
  shapes = curtain.drapery.draw(curtain.pose(Sway {}))
  washes =
    shapes.filter(shape => shape.color == Palette.tomato.shade and not shape.is_only_on_cloth)
  counts = [at(500.0, 560.0), at(720.0, 400.0)].map(point => {
    washes.count(wash => wash.paths.any(path => winding(path, point) != 0))
  })

  expect counts[0] >= counts[1] + 3
}

// The share of the fabric's own color that shows through what's painted over it at a point.
fn clearness_at(shapes: [Shape], point: Point) -> F64 {
  var clearness = 0.0
  for shape in shapes {
    if shape.brush != :fill or shape.paths.sum(path => winding(path, point)) == 0 { continue }
    is_fabric = shape.color == red or shape.color == cream
    clearness = if is_fabric { 1.0 } else { clearness * (1.0 - shape.opacity) }
  }

  clearness
}

test "neither the washes nor the ink hide the fabric of any layer" {
  curtain = hang(level_rail, pleated_hem, rightward, each(Viewpoint.all), 8)
  pose = poses(curtain, 1)[0]
  shapes = curtain.drapery.draw(pose)
  for layer in curtain.drapery.drape.layers {
    var spots = List<Point>()
    for thread in layer.strip.first + 10..layer.strip.last by 20 {
      for row in [4.5, 12.5, 19.5] { spots.push(pose.place(at(F64(thread), row))) }
    }

    // A few of the spots are on an ink line.
    expect 10 * spots.count(spot => clearness_at(shapes, spot) < 0.25) < spots.size
  }
}
