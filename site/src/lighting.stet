// How light falls on the folds. Folds run along threads, so one brightness serves a whole thread.
import ./drape { Drape, Viewpoint, natural_front }
import ./line
import ./plan { Layer }
import ./point { Point, at, ease, mix }
import ./weave { Strip, Thread, last_thread }

pub const leftmost_light = -70
pub const rightmost_light = 70

// Where the light is, in degrees to the right of the viewer.
pub type LightAngle = Int where leftmost_light <= it <= rightmost_light

// What cloth catches when it shows its own color. More is a highlight, and less is shade.
const plain_light = 0.86

// The shade on each sliver of cloth, from 1 for the darkest. A highlight is below 0.
pub fn shades(drape: Drape, angle: LightAngle) -> List<F64> {
  light = at(F64(angle).to_radians().sin(), F64(angle).to_radians().cos())
  strides = strides_toward_viewer(drape)
  sunk = hollows(drape)
  var shades = List.filled(last_thread, 0.0)
  for layer in drape.layers {
    for thread in layer.strip.first..layer.strip.last {
      caught = facing(strides[thread]).dot(light)
      shade =
        (plain_light - caught) * 0.5 + sunk[thread] * 0.34 + tucked_in(drape, layer, thread) * 0.3
      shades[thread] = min(shade, 1.0)
    }
  }

  shades
}

// The way that the side we can see is facing, as x to the right and y toward the viewer.
fn facing(stride: Point) -> Point { at(-stride.y * stride.x.sign(), stride.x.abs()).direction() }

// The hem's strides, with y toward the viewer. Near a fold that has been turned, what looked nearer
// is farther, and between two turns the cloth eases from one reading to the other.
fn strides_toward_viewer(drape: Drape) -> List<Point> {
  var strides = drape.cloth.strides()
  for layer in drape.layers {
    (start, end) = (depth_sign(drape, layer.number - 1), depth_sign(drape, layer.number))
    Strip { first, last } = layer.strip
    for thread in first..last {
      strides[thread].y *= mix(start, end, ease(F64(thread), F64(first), F64(last)))
    }
  }

  line.smoothed(strides, 8)
}

// It's 1 if a lower hem is a nearer one at this turn, and -1 if not. An edge follows the viewpoint.
fn depth_sign(drape: Drape, turn: Int) -> F64 {
  is_from_above = match drape.fronts.get(turn) {
    some(front) => front == natural_front(drape.cloth, turn, :above)
    none => drape.viewpoint == :above
  }

  if is_from_above { 1.0 } else { -1.0 }
}

// How far each sliver is sunk behind the cloth around it, from 0 to 1.
pub fn hollows(drape: Drape) -> List<F64> {
  depths = line.running_totals(strides_toward_viewer(drape).map(stride => stride.y))
  around = line.averaged(depths, reach: 70)
  List.filled_by(last_thread, thread => ease(around[thread] - depths[thread], -10.0, 70.0))
}

// How deep a thread is in the pocket behind a turn, from 0 to 1.
fn tucked_in(drape: Drape, layer: Layer, thread: Int) -> F64 {
  (at_first, at_last) = drape.is_in_front(layer)
  from_first = if at_first == false { pocket(thread - layer.strip.first) } else { 0.0 }
  from_last = if at_last == false { pocket(layer.strip.last - thread) } else { 0.0 }

  // A layer that doubles back under another is out of the light from end to end.
  is_lining =
    drape.cloth.runs[layer.number].is_doubled_back and (at_first == false or at_last == false)
  max(max(from_first, from_last), if is_lining { 0.7 } else { 0.0 })
}

fn pocket(threads_from_turn: Int) -> F64 { ease(F64(threads_from_turn), 60.0, 0.0) }

// The stretches of a strip whose slivers pass a test.
pub fn bands_in(strip: Strip, passes: fn(Int) -> Bool) -> List<Strip> {
  var bands = List<Strip>(), first: Thread = strip.first
  for thread in strip.first..=strip.last {
    if thread < strip.last and passes(thread) { continue }
    if first < thread { bands.push(Strip { first, last: thread }) }
    first = min(thread + 1, last_thread)
  }

  bands
}
