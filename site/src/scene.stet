// Puts the whole picture together.
import ./cloth { tidy_rail }
import ./curtain { Curtain }
import ./point { at }
import ./rod
import ./shapes { Picture, box, fill, picture_height, picture_width }
import ./sketch { Sketch }
import ./strokes { points_of }
import ./sway { Sway }
import ./wind

const paper = "#fbf5e6"

pub fn picture(sketch: Sketch, hung: Curtain?, sway: Sway) -> Picture {
  var picture = Picture {
    backdrop: [fill(box(at(0.0, 0.0), at(picture_width, picture_height)), paper)],
  }

  rail = sketch.rail else return picture
  picture.hanging = rod.rod(tidy_rail(points_of(rail)))
  curtain = hung else return picture

  pose = curtain.pose(sway)
  picture.backdrop.append(curtain.drapery.shadow_on_wall(pose))
  picture.cloth = curtain.drapery.draw(pose)
  picture.hanging.append(rod.rings(curtain.cloth().rail))
  if curtain.draft is some(draft) { picture.foreground = wind.streaks(draft, sway.seconds) }
  picture
}
