// The page's moving state: how the cloth is swinging, and whether it's paused.
import ./curtain { Curtain }
import ./frame { last_rib }
import ./point { Point }
import ./sketch { Sketch }
import ./strokes { Stroke }
import ./studio
import ./sway { Sway }
import ./weave { hem_row }

data Lines { rail: Stroke?, hem: Stroke?, draft: Stroke? }

// What the cloth hangs from, and what its draft blows toward. A panel takes the leg away.
data Hanging { lines: Lines, leg: F64? }

// The pose that someone paused on. It comes back whenever its lines do, whatever the leg.
data Paused { lines: Lines, sway: Sway }

pub var sway = Sway {}
pub var is_paused = Window.matches_media("(prefers-reduced-motion: reduce)")

// What `sway` belongs to. It's none if the last frame had no finished cloth.
var hanging: Hanging? = none
var paused_on: Paused? = none

pub fn toggle_pause() {
  @is_paused = not @is_paused
  @paused_on = if @hanging?.lines is some(lines) { Paused { lines, sway: @sway } } else { none }
}

// A hand at this point has moved some way to the right.
pub fn ruffle(point: Point, distance: F64) {
  if @is_paused { return }
  if studio.curtain is some(curtain) { @sway.push(curtain.frame, point, distance) }
}

pub fn advance(seconds: F64) {
  curtain = studio.curtain else return rest()
  if studio.is_shaping { return rest() }

  Sketch { rail, hem, draft, .. } = studio.sketch_on_show
  now = Hanging { lines: Lines { rail, hem, draft }, leg: curtain.draft?.leg }
  if @is_paused { hold(curtain, now) } else { swing(curtain, now, seconds) }
  @hanging = now
}

// Cloth that's being drawn stays on the pen's line.
fn rest() {
  @sway = Sway {}
  @hanging = none
}

fn hold(curtain: Curtain, now: Hanging) {
  if @hanging == now { return }
  @sway = match @paused_on {
    some(paused) if paused.lines == now.lines => paused.sway
    else => Sway.held(curtain.frame, curtain.draft)
  }
}

fn swing(curtain: Curtain, now: Hanging, seconds: F64) {
  // Cloth that has just been hung gives a little swing.
  if @hanging?.lines.rail != now.lines.rail or @hanging?.lines.hem != now.lines.hem {
    @sway.push(curtain.frame, curtain.frame.resting_at(last_rib / 2, hem_row), 22.0)
  }

  @sway.advance(curtain.frame, curtain.draft, seconds)
}
