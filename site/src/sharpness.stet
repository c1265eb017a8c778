// How many pixels wide to paint. A slow machine gets fewer while the cloth moves.

// More pixels than this cost frames, and can hardly be seen.
const widest_canvas = 2000

const slow_frame = 0.04
const slow_frames_to_notice = 8

pub data Sharpness { slow_frames: Int = 0 }

// Once a machine is found slow it stays so, or the picture would flicker between two sizes.
fn Sharpness.is_struggling(self) -> Bool { @slow_frames >= slow_frames_to_notice }

pub fn Sharpness.note_frame(edit self, seconds: F64) {
  if @is_struggling() { return }
  @slow_frames = if seconds > slow_frame { @slow_frames + 1 } else { 0 }
}

pub fn Sharpness.width(self, css_width: Int, pixel_ratio: F64, is_moving: Bool) -> Int {
  ratio = if is_moving and @is_struggling() { min(pixel_ratio, 1.0) } else { pixel_ratio }
  (F64(css_width) * ratio).to_int_clamped(4, widest_canvas)
}
