// A pin for each fold, which turns that fold the other way round.
import ./cloth { Cloth }
import ./point { Point, at }
import ./shapes { picture_height, picture_width }
import ./studio

// Just below the lowest part of each fold, and inside the picture.
fn places(cloth: Cloth) -> List<Point> {
  cloth.runs.filter(run => run.is_doubled_back).map(run => {
    (start, end) = (cloth.fibers[run.strip.first].foot, cloth.fibers[run.strip.last].foot)
    at(
      ((start.x + end.x) / 2.0).clamp(20.0, picture_width - 20.0),
      min(max(start.y, end.y) + 42.0, picture_height - 20.0),
    )
  })
}

pub view Pins() {
  curtain = studio.curtain else return

  for fold, place in places(curtain.cloth()) key fold {
    <button
      class="pin plain"
      aria-label="Turn fold {fold + 1}"
      aria-pressed={studio.sketch.turned.has(fold)}
      style.left="{100.0 * place.x / picture_width}%"
      style.top="{100.0 * place.y / picture_height}%"
      on.click={studio.change(studio.sketch.with_fold_turned(fold))}
    >
      "{fold + 1}"
    </button>
  }
}
