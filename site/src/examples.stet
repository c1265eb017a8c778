// Sketches to start from. Their hems come from a formula for the way that a hand draws loops.
import math { pi, tau }
import ./fabric { Opacity }
import ./panel { Panel }
import ./point { Point, at, mix }
import ./sketch { Sketch }
import ./strokes { Stroke, spot_near }

pub table Example | label: Str {
  shower          | "Shower"
  skirt           | "Skirt"
  cascade         | "Cascade"
  theater         | "Theater"
}

pub fn Example.sketch(self) -> Sketch {
  match self {
    :shower => Sketch {
      rail: traced(share => at(mix(100.0, 590.0, share), 76.0)),
      hem: traced(share => at(mix(100.0, 585.0, share), 600.0) + flutes(share, 4.0, 29.0, 27.0)),
      draft: traced(share => at(mix(300.0, 725.0, share), 500.0 - 45.0 * (share * 4.4).sin())),
    }
    :skirt => Sketch {
      rail: traced(share => at(mix(415.0, 585.0, share), 110.0 + 10.0 * arch(share))),
      hem: traced(share => {
        around = at(mix(170.0, 830.0, share), 520.0 + 110.0 * arch(share))
        around + flutes(share, 5.0, 31.0, 25.0)
      }),
      pattern: :dots,
      palette: :harbor,
      stripe_count: 30,
    }
    :cascade => Sketch {
      rail: traced(share => at(mix(330.0, 650.0, share), 80.0)),
      hem: traced(share => {
        swing = mix(62.0, 92.0, share) * (share * 4.25 * tau).sin()
        at(mix(300.0, 640.0, share) + swing, mix(230.0, 690.0, share))
      }),
      pattern: :checks,
      palette: :fern,
      light: 35,
    }
    :theater => Sketch {
      rail: traced(share => at(mix(80.0, 920.0, share), 70.0)),
      hem: traced(share => {
        height = mix(1.0 - (2.0 * share - 1.0).abs(), arch(share), 0.35)
        at(mix(75.0, 925.0, share) + 46.0 * (share * 9.0 * tau).sin(), 690.0 - 460.0 * height)
      }),
      palette: :velvet,
      stripe_count: 36,
      light: -20,
    }
  }
}

// The example as it's opened, on the panel that's there.
pub fn Example.sketch_on(self, panel: Panel?) -> Sketch {
  claim identical(result.panel, panel)
  claim result.opacity == 100

  Sketch { ..@sketch(), panel }
}

// Whether someone drew this cloth. Another fabric, draft or panel doesn't make an example theirs.
pub fn is_own(sketch: Sketch) -> Bool {
  sketch.hem is not none and not Example.all.any(example => {
    given = example.sketch()
    sketch.rail == given.rail and sketch.hem == given.hem
  })
}

pub proof fn owning_ignores_the_panel(sketch: Sketch, panel: Panel?) {
  claim if is_own(sketch) returns before {
    if is_own(Sketch { ..sketch, panel }) returns after { before == after }
  }
}

pub proof fn owning_ignores_the_opacity(sketch: Sketch, opacity: Opacity) {
  claim if is_own(sketch) returns before {
    if is_own(Sketch { ..sketch, opacity }) returns after { before == after }
  }
}

fn traced(point_at: fn(F64) -> Point) -> Stroke? {
  Stroke.of(List.filled_by(241, i => spot_near(point_at(F64(i) / 240.0))))
}

// Rises from 0 at both ends to 1 in the middle.
fn arch(share: F64) -> F64 { (share * pi).sin() }

// Waves that bulge out over their necks. Their pace wanders, so no two are quite alike.
fn flutes(share: F64, count: F64, swing: F64, height: F64) -> Point {
  angle = (share * (count + 0.165) - 0.1) * tau + 0.55 * (share * 9.0).sin()
  at(swing * (2.0 * angle).sin(), height * (1.0 + 0.2 * (share * 13.0).sin()) * angle.cos())
}
