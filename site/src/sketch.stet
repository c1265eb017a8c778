// Everything that someone has drawn and chosen.
import json { Json }
import ./cloth { Cloth, lowering, rail_height, tidy_rail }
import ./drape { Drape, Viewpoint }
import ./fabric { Opacity, Palette, Pattern, full_opacity }
import ./lighting { LightAngle }
import ./line
import ./panel { Outline, Outlines, Panel }
import ./stripes { StripeCount }
import ./strokes { Spot, Stroke, most_spots, points_of }

const narrowest_line = 50.0
const least_drop = 50.0

// The thousandth allows for rounding in a hem that's lowered by just 30.
const most_lowering = 30.001
const shortest_draft = 40.0
const smallest_outline = 10

pub type Part = rail | hem | draft

pub table Refusal | advice: Str {
  short_rail      | "That rail is too short to hang anything on. Drag further across the picture."
  short_hem       | "That hem is too narrow. Drag further across the picture."
  no_rail         | "Draw a rail first, so the cloth has something to hang from."
  high_hem        | "Cloth hangs down, so draw the hem well below the rail."
  unreached_hem   | "Part of that hem is too high. Draw it lower or smoother, or the rail shorter."
  no_cloth        | "Draw a rail and a hem first, so the draft has something to blow."
  short_draft     | "That's hardly a breath. Draw a longer stroke for the draft."
  no_panel        | "Open a panel first, so there's something to draw round."
  small_outline   | "That outline is too small. Draw all the way round the part, or zoom in."
  extra_outline   | "A panel can have 20 outlines. Undo one, or clear them and draw fewer."
}

pub data Sketch {
  rail: Stroke? = none,
  hem: Stroke? = none,
  draft: Stroke? = none,
  viewpoint: Viewpoint = :below,
  // The numbers of the folds that have been turned the other way round.
  turned: List<Int> = [],
  pattern: Pattern = :stripes,
  palette: Palette = :tomato,
  stripe_count: StripeCount = 20,
  opacity: Opacity = full_opacity,
  light: LightAngle = -35,
  panel: Panel? = none,
}

pub Sketch is Json

// The sketch with one of its lines drawn again. It fails with a Refusal if the line won't do. A
// hem that isn't finished hasn't come to all of the rail, so it's too soon to judge its lowering.
pub fn Sketch.redrawn(self, part: Part, spots: [Spot], is_finished: Bool = true) -> Sketch {
  // A draft changes nothing else. A new rail or hem has new folds, so none of them is turned.
  claim if succeeds and part == :draft { result == Sketch { ..self, draft: result.draft } }
  claim if succeeds and part != :draft { result.turned.is_empty() }

  // The line is kept as it was drawn, and the fabric and the view stay as they were chosen.
  claim if succeeds and part == :draft { result.draft is some(draft) and draft[..] == spots }
  claim if succeeds and part == :hem {
    result.hem is some(hem) and hem[..] == spots and result == Sketch { ..self, hem, turned: [] }
  }

  // A new rail keeps both the hem and the draft, or neither.
  claim if succeeds and part == :rail {
    rehung = Sketch { ..self, rail: result.rail, turned: [] }
    result.rail is some(rail)
      and rail[..] == spots
      and (result == rehung or result == Sketch { ..rehung, hem: none, draft: none })
  }

  // Whichever of the two lines is new, the hem that's left is lowered by no more than 30 pixels.
  claim if succeeds and part != :draft and is_finished and result.hem is some(hem) {
    result.rail is some(rail) and lowering(points_of(rail), points_of(hem)) <= 30.001
  }

  match part {
    :rail => {
      rail = wide_stroke(spots) else fail Refusal.short_rail

      rehung = Sketch { ..self, rail, turned: [] }

      // Cloth can't hang up to a hem that the new rail has passed.
      if @hem is some(hem) and hangs_below(hem, rail) and is_in_reach(hem, rail) { return rehung }
      Sketch { ..rehung, hem: none, draft: none }
    }
    :hem => {
      rail = @rail else fail Refusal.no_rail
      hem = wide_stroke(spots) else fail Refusal.short_hem
      if not hangs_below(hem, rail) { fail Refusal.high_hem }
      if is_finished and not is_in_reach(hem, rail) { fail Refusal.unreached_hem }
      Sketch { ..self, hem, turned: [] }
    }
    :draft => {
      if @hem is none { fail Refusal.no_cloth }
      draft = Stroke.of(spots) else fail Refusal.short_draft
      if line.length(points_of(draft)) < shortest_draft { fail Refusal.short_draft }
      Sketch { ..self, draft }
    }
  }
}

pub fn Sketch.with_fold_turned(self, fold: Int) -> Sketch {
  claim every other: Int {
    (result.turned.has(other) != @turned.has(other)) == (other == fold)
  }

  claim result == Sketch { ..self, turned: result.turned }

  others = @turned.filter(other => other != fold)
  Sketch { ..self, turned: if @turned.has(fold) { others } else { others + [fold] } }
}

// The sketch with one more outline on its panel. It fails with a Refusal if that won't do.
pub fn Sketch.outlined(self, spots: [Spot]) -> Sketch {
  spec is_wide = any a in spots {
    any b in spots { b.x - a.x >= 10 }
  }

  spec is_tall = any a in spots {
    any b in spots { b.y - a.y >= 10 }
  }

  spec has_room = @panel is some(panel) and panel.outlines.size < 20
  claim if spots.size <= most_spots { succeeds == (has_room and is_wide and is_tall) }

  // It's kept as it was drawn, where the panel lies now, and nothing else changes.
  claim if succeeds and @panel is some(before) {
    result.panel is some(after)
      and after.outlines.last() is some(added)
      and added.stroke[..] == spots
      and identical(added.place, before.place)
      and identical(after.outlines[..after.outlines.size - 1], before.outlines[..])
      and identical(result, Sketch { ..self, panel: Panel { ..before, outlines: after.outlines } })
  }

  panel = @panel else fail Refusal.no_panel
  stroke = Stroke.of(spots) else fail Refusal.small_outline
  if min(span(spots.map(it => it.x)), span(spots.map(it => it.y))) < smallest_outline {
    fail Refusal.small_outline
  }

  outlines = Outlines.of(panel.outlines + [Outline { stroke, place: panel.place }])
    else fail Refusal.extra_outline
  Sketch { ..self, panel: Panel { ..panel, outlines } }
}

fn span(values: [Int]) -> Int {
  (some(least), some(most)) = (values.min(), values.max()) else panic("a stroke has spots")
  most - least
}

fn wide_stroke(spots: [Spot]) -> Stroke? {
  stroke = try Stroke.of(spots)
  if line.width(points_of(stroke)) >= narrowest_line { stroke } else { none }
}

fn hangs_below(hem: Stroke, rail: Stroke) -> Bool {
  tidied = tidy_rail(points_of(rail))
  feet = line.respaced(points_of(hem), 40)
  feet.sum(foot => foot.y - rail_height(tidied, foot.x)) >= least_drop * F64(feet.size)
}

fn is_in_reach(hem: Stroke, rail: Stroke) -> Bool {
  lowering(points_of(rail), points_of(hem)) <= most_lowering
}
