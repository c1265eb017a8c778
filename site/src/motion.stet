// The page's moving state: how the cloth is swinging, and whether it's paused.
import ./frame { last_rib }
import ./point { Point }
import ./strokes { Stroke }
import ./studio
import ./sway { Sway }
import ./weave { hem_row }

pub var sway = Sway {}
pub var is_paused = Window.matches_media("(prefers-reduced-motion: reduce)")

// The lines that the cloth was hung from, its draft and that draft's leg, at the last frame.
var hung_from: (Stroke?, Stroke?) = (none, none)
var blown_by: Stroke? = none
var blown_to: F64? = none

// The pose that someone paused on. It comes back whenever its lines and its draft do.
data Paused { hung_from: (Stroke?, Stroke?), blown_by: Stroke?, sway: Sway }

var paused_on: Paused? = none

pub fn toggle_pause() {
  @is_paused = not @is_paused
  @paused_on = Paused { hung_from: @hung_from, blown_by: @blown_by, sway: @sway }
}

// A hand at this point has moved some way to the right.
pub fn ruffle(point: Point, distance: F64) {
  if @is_paused { return }
  if studio.curtain is some(curtain) { @sway.push(curtain.frame, point, distance) }
}

pub fn advance(seconds: F64) {
  lines = (studio.shown.rail, studio.shown.hem)
  if studio.curtain is some(curtain) and not studio.is_shaping {
    is_newly_hung = lines != @hung_from
    leg = curtain.draft?.leg
    if not @is_paused {
      // Cloth that has just been hung gives a little swing.
      middle = curtain.frame.resting_at(last_rib / 2, hem_row)
      if is_newly_hung { @sway.push(curtain.frame, middle, 22.0) }
      @sway.advance(curtain.frame, curtain.draft, seconds)
    } else if is_newly_hung or studio.shown.draft != @blown_by or leg != @blown_to {
      @sway = match @paused_on {
        some(pose) if pose.hung_from == lines and pose.blown_by == studio.shown.draft => pose.sway
        else => Sway.held(curtain.frame, curtain.draft)
      }
    }

    @hung_from = lines
    @blown_by = studio.shown.draft
    @blown_to = leg
  } else {
    // Cloth that's being drawn stays on the pen's line.
    @sway = Sway {}
    @hung_from = (none, none)
  }
}
