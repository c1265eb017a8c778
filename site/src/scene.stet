// Puts the whole picture together.
import ./bather
import ./bathroom
import ./cloth { tidy_rail }
import ./curtain { Curtain }
import ./draft { Draft }
import ./fabric { Opacity }
import ./frame { Frame }
import ./in_front { InFront }
import ./point { Point, at, ease }
import ./pose { Pose }
import ./rod
import ./shapes { Picture, box, fill, ink, picture_height, picture_width }
import ./sketch { Sketch }
import ./strokes { points_of }
import ./sway { Sway }
import ./weave { hem_row, last_thread, whole_cloth }
import ./wind

const paper = "#fbf5e6"

pub fn picture(sketch: Sketch, hung: Curtain?, in_front: InFront, sway: Sway) -> Picture {
  claim if sketch.rail is not none and hung is some(curtain) {
    curtain.drapery.is_shown_by(result.cloth, curtain.pose(sway))
  }

  // A panel is the whole setting, so only the cloth is put on it.
  claim if sketch.panel is not none {
    result.backdrop.size == 1 and result.hanging.is_empty() and result.foreground.is_empty()
  }

  claim result.cutouts.size == (sketch.panel?.outlines.size else 0)
  claim result.cloth_opacity == sketch.opacity

  sheet = box(at(0.0, 0.0), at(picture_width, picture_height))
  var picture = Picture { backdrop: [fill(sheet, paper)], cloth_opacity: sketch.opacity }
  if sketch.panel is some(panel) {
    picture.panel = panel.area()
    picture.cutouts = in_front.cutouts(panel).map(path => fill(path, ink))
    if hung is some(curtain) { picture.cloth = curtain.drapery.draw(curtain.pose(sway)) }
    return picture
  }

  rail = sketch.rail else return picture
  picture.hanging = rod.rod(tidy_rail(points_of(rail)))
  curtain = hung else return picture

  pose = curtain.pose(sway)
  picture.cloth = curtain.drapery.draw(pose)
  picture.hanging.append(rod.rings(curtain.cloth().rail))
  if curtain.draft is not none { picture.backdrop = bathroom.room() }
  picture.backdrop.append(curtain.drapery.shadow_on_wall(pose))
  if curtain.draft is some(draft) {
    add_bather(edit picture, draft, curtain.frame, pose, sway.seconds)
  }

  picture
}

// The opacity changes no shape of the picture, whether of the cloth or of its setting.
pub proof fn shapes_ignore_the_opacity(
  sketch: Sketch,
  opacity: Opacity,
  hung: Curtain?,
  in_front: InFront,
  sway: Sway,
) {
  claim if picture(sketch, hung, in_front, sway) returns before {
    if picture(Sketch { ..sketch, opacity }, hung, in_front, sway) returns after {
      identical(after, Picture { ..before, cloth_opacity: opacity })
    }
  }
}

fn add_bather(edit picture: Picture, draft: Draft, frame: Frame, pose: Pose, seconds: F64) {
  leg = draft.leg else return
  alarm = alarm_at(leg, draft.heading, pose)
  figure = bather.bather(leg, draft.heading, alarm)
  picture.backdrop.append(bathroom.fittings(leg, draft.heading, seconds))

  // The cloth blows over the leg. But if it left no room, the bather steps in front, to be seen.
  if draft.gap(frame, leg) > 20.0 {
    picture.backdrop.append(figure)
  } else {
    picture.foreground = figure
  }

  picture.foreground.append(wind.streaks(draft, seconds))
  picture.foreground.append(bather.cry(leg, draft.heading, alarm))
}

// It rises from 0 to 1 as the hem, or the side that faces the bather, comes up to their leg.
fn alarm_at(leg: F64, heading: F64, pose: Pose) -> F64 {
  edge = pose.row(hem_row, whole_cloth) + pose.thread(if heading > 0.0 { last_thread } else { 0 })
  distances = edge.map(knot => knot.distance_to(at(leg, knot.y.clamp(400.0, 700.0))))
  ease(distances.min() else panic("a hem has knots"), 62.0, 22.0)
}
