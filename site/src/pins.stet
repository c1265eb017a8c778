// A pin for each fold, which turns that fold the other way round.
import ./cloth { Cloth }
import ./point { Point, at }
import ./shapes { picture_height, picture_width, pixels_across, pixels_down }
import ./studio
import ./weave { Strip }

const margin = 20.0

// This far apart, a pin has its middle clear of the next, even on a phone.
const spacing = 42.0

// A pin that would cover an earlier one moves to the nearest free spot, up or down for choice. On a
// scribble that fills the picture with pins there may be none, and it stays.
fn places(cloth: Cloth) -> List<Point> {
  var pins = List<Point>(), free = spots_for_pins()
  for run in cloth.runs.filter(it => it.is_doubled_back) {
    wanted = below_fold(cloth, run.strip)
    pin = if pins.all(other => other.distance_to(wanted) >= spacing) {
      wanted
    } else {
      free.min_by(spot => at(3.0 * (spot.x - wanted.x), spot.y - wanted.y).length()) else wanted
    }

    free.retain(spot => spot.distance_to(pin) >= spacing)
    pins.push(pin)
  }

  pins
}

fn spots_for_pins() -> List<Point> {
  var spots = List<Point>()
  for x in 0..pixels_across by 10 {
    for y in 0..pixels_down by 10 { spots.push(inside_picture(at(F64(x), F64(y)))) }
  }

  spots
}

// Just below the lowest part of a fold.
fn below_fold(cloth: Cloth, fold: Strip) -> Point {
  (start, end) = (cloth.fibers[fold.first].foot, cloth.fibers[fold.last].foot)
  inside_picture(at((start.x + end.x) / 2.0, max(start.y, end.y) + 42.0))
}

fn inside_picture(point: Point) -> Point {
  at(point.x.clamp(margin, picture_width - margin), point.y.clamp(margin, picture_height - margin))
}

pub view Pins() {
  curtain = studio.curtain else return

  for fold, place in places(curtain.cloth()) key fold {
    <button
      class="pin plain"
      aria-label="Turn fold {fold + 1}"
      aria-pressed={studio.sketch.turned.has(fold)}
      style.left="{100.0 * place.x / picture_width}%"
      style.top="{100.0 * place.y / picture_height}%"
      on.click={studio.change(studio.sketch.with_fold_turned(fold))}
    >
      "{fold + 1}"
    </button>
  }
}
