// Draws light and shade. Both are built up from thin washes, each inside the last, as in
// watercolor. Unlike strips laid side by side, those leave no seams.
import ./lighting { LightAngle, bands_in }
import ./patches { is_wash_or_ink }
import ./point { Point, at, mix }
import ./pose { Pose }
import ./runs { Run }
import ./shapes { Shape, ink }
import ./weave { Strip, hem_row }

const shade_washes = 18
const highlight_washes = 4
const shadow_washes = 6

pub fn light_and_shade(layer: Strip, shades: [F64], color: Str, pose: Pose) -> List<Shape> {
  claim every shape in result { is_wash_or_ink(shape) }

  var washes = List<Shape>()
  for n in 0..shade_washes {
    level = (F64(n) + 0.5) / F64(shade_washes)
    paths = bands_in(layer, thread => shades[thread] > level).map(band => pose.outline(band))
    washes.push(Shape { paths, color, opacity: 0.05 })
  }

  for n in 0..highlight_washes {
    level = -0.014 * F64(n + 1)
    paths = bands_in(layer, thread => shades[thread] < level).map(band => pose.outline(band))
    washes.push(Shape { paths, color: "#ffffff", opacity: 0.04 })
  }

  washes
}

// The shadow that a layer throws on the cloth behind it.
pub fn cast_shadow(run: Run, light: LightAngle, color: Str, pose: Pose) -> List<Shape> {
  claim every shape in result { is_wash_or_ink(shape) }

  List.filled_by(shadow_washes, n => {
    share = F64(n + 1) / F64(shadow_washes)
    shift = at(-0.42 * F64(light), 24.0) * share
    blur = (if run.is_doubled_back { -9.0 } else { 9.0 }) * share
    path = shadow_outline(run.strip, shift, blur, pose)
    Shape { paths: [path], color, opacity: 0.055, is_only_on_cloth: true }
  })
}

// The shadow that the whole cloth throws on the wall.
pub fn wall_shadow(runs: [Run], light: LightAngle, pose: Pose) -> List<Shape> {
  List.filled_by(3, n => {
    shift = at(-0.75 * F64(light), 20.0) * (1.0 + 0.14 * F64(n))

    // Outlines that go round in opposite ways would cancel out where they overlap.
    paths = runs.map(run => {
      path = shadow_outline(run.strip, shift, 0.0, pose)
      if run.is_doubled_back { path.reversed() } else { path }
    })

    Shape { paths, color: ink, opacity: 0.05 }
  })
}

// Layers meet at the rail and part toward the hem, so a shadow is shifted and blurred most there.
fn shadow_outline(layer: Strip, shift: Point, blur: F64, pose: Pose) -> List<Point> {
  layer.outline().map(knot => {
    across = F64(knot.thread - layer.first) / F64(layer.last - layer.first)
    gap = (F64(knot.row) / F64(hem_row)).sqrt()
    pose.knot(knot.thread, knot.row) + (shift + at(mix(-blur, blur, across), 0.0)) * gap
  })
}
