// Puts the whole picture together.
import ./cloth { tidy_rail }
import ./drapery { Drapery }
import ./point { Point, at }
import ./pose { Pose }
import ./rod
import ./shapes { Picture, Shape, box, fill, picture_height, picture_width }
import ./sketch { Sketch }
import ./strokes { points_of }

const paper = "#fbf5e6"

pub fn picture(sketch: Sketch, drapery: Drapery?) -> Picture {
  var picture = Picture {
    backdrop: [fill(box(at(0.0, 0.0), at(picture_width, picture_height)), paper)],
  }

  rail = sketch.rail else return picture
  picture.hanging = rod.rod(tidy_rail(points_of(rail)))
  if drapery is some(cloth) {
    pose = Pose(cloth.drape.cloth)
    picture.backdrop.append(cloth.shadow_on_wall(pose))
    picture.cloth = cloth.draw(pose)
    picture.hanging.append(rod.rings(cloth.drape.cloth.rail))
  }

  picture
}
