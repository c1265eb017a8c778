// Everything that someone has drawn and chosen.
import json { Json }
import ./cloth { Cloth, rail_height, tidy_rail }
import ./drape { Drape, Viewpoint }
import ./drapery { Drapery }
import ./fabric { Palette, Pattern }
import ./lighting { LightAngle }
import ./line
import ./point { Point }
import ./stripes { StripeCount }
import ./strokes { Spot, Stroke, points_of }

const narrowest_line = 50.0
const least_drop = 50.0

pub type Part = rail | hem

pub table Refusal | advice: Str {
  short_rail      | "That rail is too short to hang anything on. Drag further across the picture."
  short_hem       | "That hem is too narrow. Drag further across the picture."
  no_rail         | "Draw a rail first, so the cloth has something to hang from."
  high_hem        | "Cloth hangs down, so draw the hem well below the rail."
}

pub data Sketch {
  rail: Stroke? = none,
  hem: Stroke? = none,
  viewpoint: Viewpoint = :below,
  // The numbers of the folds that have been turned the other way round.
  turned: List<Int> = [],
  pattern: Pattern = :stripes,
  palette: Palette = :tomato,
  stripe_count: StripeCount = 20,
  light: LightAngle = -35,
}

pub Sketch is Json

// The sketch with one of its lines drawn again. It fails with a Refusal if the line won't do.
pub fn Sketch.redrawn(self, part: Part, spots: [Spot]) -> Sketch {
  match part {
    :rail => {
      rail = wide_stroke(spots) else fail Refusal.short_rail

      // Cloth can't hang up to a hem that the new rail has passed.
      hem = if @hem is some(kept) and hangs_below(kept, rail) { some(kept) } else { none }
      Sketch { ..self, rail, hem, turned: [] }
    }
    :hem => {
      rail = @rail else fail Refusal.no_rail
      hem = wide_stroke(spots) else fail Refusal.short_hem
      if not hangs_below(hem, rail) { fail Refusal.high_hem }
      Sketch { ..self, hem, turned: [] }
    }
  }
}

fn wide_stroke(spots: [Spot]) -> Stroke? {
  stroke = try Stroke.of(spots)
  if line.width(points_of(stroke)) >= narrowest_line { stroke } else { none }
}

fn hangs_below(hem: Stroke, rail: Stroke) -> Bool {
  tidied = tidy_rail(points_of(rail))
  feet = line.respaced(points_of(hem), 40)
  feet.sum(foot => foot.y - rail_height(tidied, foot.x)) >= least_drop * F64(feet.size)
}

// While a hem is still being drawn, its cloth takes only as much of the rail as it has reached, as
// if the curtain were being pulled across.
pub fn Sketch.drapery(self, is_hem_finished: Bool = true) -> Drapery? {
  rail = points_of(try @rail)
  hem = points_of(try @hem)
  cloth = Cloth(if is_hem_finished { rail } else { rail_reached(rail, hem) }, hem)
  Drapery(Drape(cloth, @viewpoint, @turned, @stripe_count), @pattern, @palette, @light)
}

fn rail_reached(drawn_rail: [Point], hem: [Point]) -> List<Point> {
  rail = tidy_rail(drawn_rail)
  share = line.width(hem) / max(line.width(rail), 1.0)
  count = (share * F64(rail.size)).ceil().to_int_clamped(2, rail.size)
  if hem[0].x <= hem[hem.size - 1].x { rail[..count] } else { rail[rail.size - count..] }
}
