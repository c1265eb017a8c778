// Everything that follows from a sketch's lines, ready to be set moving.
import ./cloth { Cloth, tidy_rail }
import ./draft { Draft }
import ./drape { Drape }
import ./drapery { Drapery }
import ./fabric { Opacity }
import ./frame { Frame }
import ./line
import ./panel { Panel }
import ./point { Point }
import ./pose { Pose }
import ./sketch { Sketch }
import ./strokes { Stroke, points_of }
import ./sway { Sway }

pub data Curtain { drapery: Drapery, frame: Frame, draft: Draft? }

// It's none until there are both a rail and a hem. While a hem is still being drawn, its cloth
// takes only as much of the rail as it has reached, as if it were being pulled across.
pub fn hang(sketch: Sketch, is_hem_finished: Bool = true) -> Curtain? {
  claim (result is none) == (sketch.rail is none or sketch.hem is none)
  claim if result is some(curtain) {
    curtain.drapery.drape.has_fronts_for(sketch.viewpoint, sketch.turned)
      and curtain.drapery.drape.stripe_count == sketch.stripe_count
      and curtain.drapery.pattern == sketch.pattern
      and curtain.drapery.palette == sketch.palette
  }

  // There's a leg for a draft to go to just when there's no panel.
  claim if result?.draft is some(draft) { (draft.leg is none) == (sketch.panel is not none) }

  rail = points_of(try sketch.rail)
  hem = points_of(try sketch.hem)
  cloth = Cloth(if is_hem_finished { rail } else { rail_reached(rail, hem) }, hem)
  frame = Frame(cloth)
  has_bather = sketch.panel is none
  draft = sketch.draft.map(stroke => Draft(points_of(stroke), frame, has_bather: has_bather))
  drape = Drape(cloth, sketch.viewpoint, sketch.turned, sketch.stripe_count)
  Curtain { drapery: Drapery(drape, sketch.pattern, sketch.palette, sketch.light), frame, draft }
}

// So no draft can change the folds, their fronts or the stripes.
pub proof fn drapery_ignores_the_draft(sketch: Sketch, draft: Stroke?, is_hem_finished: Bool) {
  claim if hang(sketch, is_hem_finished: is_hem_finished) returns some(before) {
    if hang(Sketch { ..sketch, draft }, is_hem_finished: is_hem_finished) returns some(after) {
      identical(before.drapery, after.drapery)
    }
  }
}

// Nor can any panel, wherever it lies and whatever is outlined on it.
pub proof fn drapery_ignores_the_panel(sketch: Sketch, panel: Panel?, is_hem_finished: Bool) {
  claim if hang(sketch, is_hem_finished: is_hem_finished) returns some(before) {
    if hang(Sketch { ..sketch, panel }, is_hem_finished: is_hem_finished) returns some(after) {
      identical(before.drapery, after.drapery)
    }
  }
}

// The opacity changes nothing about how the cloth hangs, or how it's blown.
pub proof fn hanging_ignores_the_opacity(sketch: Sketch, opacity: Opacity, is_hem_finished: Bool) {
  claim if hang(sketch, is_hem_finished: is_hem_finished) returns before {
    if hang(Sketch { ..sketch, opacity }, is_hem_finished: is_hem_finished) returns after {
      identical(before, after)
    }
  }
}

fn rail_reached(drawn_rail: [Point], hem: [Point]) -> List<Point> {
  rail = tidy_rail(drawn_rail)
  share = line.width(hem) / max(line.width(rail), 1.0)
  count = (share * F64(rail.size)).ceil().to_int_clamped(2, rail.size)
  if hem[0].x <= hem[hem.size - 1].x { rail[..count] } else { rail[rail.size - count..] }
}

pub fn Curtain.cloth(self) -> read Cloth { @drapery.drape.cloth }

pub fn Curtain.pose(self, sway: Sway) -> Pose { Pose(@cloth(), @frame, sway) }
