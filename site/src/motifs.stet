// Dots and cross bands. They're laid out on the flat cloth, where x counts threads and y counts
// rows, so they wrap round the folds and move with them.
import ./cloth { Cloth }
import ./line
import ./point { Point, at }
import ./shapes { oval }
import ./stripes { StripeCount, stripes }
import ./weave { Strip, hem_row, last_thread }

// In pixels. It keeps a long, narrow cloth from getting thousands of dots.
const smallest_repeat = 14.0

// The size of a print's repeat on one cloth.
pub type Repeat {
  count: StripeCount,
  // In pixels, from one stripe to the next.
  size: F64,
  // In pixels, each thread's length, without the waves of the hem.
  drops: List<F64>,
}

pub fn Repeat.new(cloth: Cloth, count: StripeCount) -> Repeat {
  strides = cloth.strides()

  // Cloth is gathered at the rail and spread at the hem. Dots are made round halfway down.
  gathering = line.length(cloth.rail) / max(strides.sum(stride => max(stride.x, 0.0)), 1.0)
  width = strides.sum(stride => stride.length()) * (1.0 + min(gathering, 3.0)) / 2.0
  drops = line.averaged(cloth.fibers.map(fiber => fiber.top.distance_to(fiber.foot)), reach: 120)
  Repeat { count, size: max(width / F64(count), smallest_repeat), drops }
}

// Whether no corner of any mark is beyond a layer's sides.
pub spec fn stay_on(marks: [List<Point>], layer: Strip) -> Bool {
  every mark in marks {
    every spot in mark { not is_beyond(spot, layer) }
  }
}

spec fn is_beyond(spot: Point, layer: Strip) -> Bool {
  spot.x < F64(layer.first) or spot.x > F64(layer.last)
}

// Turns a thread and a distance from the rail into a spot on a layer. What's beyond the layer is
// flattened against its edge, which cuts a dot in two where it goes round a turn.
fn Repeat.spot_on(self, layer: Strip, thread: F64, depth: F64) -> Point {
  claim not is_beyond(result, layer)

  x = thread.clamp(F64(layer.first), F64(layer.last))
  drop = @drops[x.round().to_int_clamped(0, last_thread)]
  at(x, (depth / max(drop, 1.0)).clamp(0.0, 1.0) * F64(hem_row))
}

// The distances from the rail of marks that are `gap` apart, down to just past the hem.
fn Repeat.depths(self, layer: Strip, start: F64, gap: F64) -> List<F64> {
  longest = @drops[layer.first..=layer.last].max() else 0.0
  count = ((longest + @size / 3.0 - start) / gap).ceil().to_int_clamped(0, 100)
  List.filled_by(count, n => start + gap * F64(n))
}

// There's a column of dots wherever there would be a stripe.
pub fn Repeat.dots_on(self, layer: Strip) -> List<List<Point>> {
  claim stay_on(result, layer)

  radius = 0.3 * F64(last_thread) / F64(@count)
  var dots = List<List<Point>>()
  for column, stripe in stripes(@count) {
    middle = F64(stripe.first + stripe.last) / 2.0
    if middle + radius <= F64(layer.first) or middle - radius >= F64(layer.last) { continue }

    // Cloth that's shorter than the repeat still gets half a dot, at its hem.
    start = min(
      @size * (if column % 2 == 0 { 0.5 } else { 1.1 }),
      @drops[(stripe.first + stripe.last) / 2],
    )
    for depth in @depths(layer, start, @size * 1.2) {
      dot = oval(at(middle, depth), radius, 0.3 * @size)
      dots.push(dot.map(point => @spot_on(layer, point.x, point.y)))
    }
  }

  dots
}

// The bands that cross the stripes to make checks.
pub fn Repeat.bands_on(self, layer: Strip) -> List<List<Point>> {
  claim stay_on(result, layer)

  longest = @drops.max() else panic("cloth has threads")
  @depths(layer, min(@size / 4.0, longest / 2.0), @size).map(depth => {
    @across(layer, depth) + @across(layer, depth + @size / 2.0).reversed()
  })
}

fn Repeat.across(self, layer: Strip, depth: F64) -> List<Point> {
  count = (layer.last - layer.first).ceil_div(2) + 1
  List.filled_by(count, i => @spot_on(layer, F64(layer.first + 2 * i), depth))
}
