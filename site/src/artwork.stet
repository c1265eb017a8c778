// Opens a panel, and keeps the pixels of the sketch's panel at hand.
import browser
import widgets/toasts
import ./history
import ./panel { Panel }
import ./panel_files { Fault }
import ./saving
import ./sketch { Sketch }
import ./studio
import ./upkeep

// The pixels are none if the browser has lost the file.
data Loaded { id: Text, pixels: ImageBitmap? }

var loaded: Loaded? = none
live wanted = saving.sketch.panel?.id

pub live is_loading = @loaded?.id != @wanted
pub live pixels = if @is_loading { none } else { @loaded?.pixels }
pub live is_lost = @wanted is not none and not @is_loading and @pixels is none

// A panel's pixels can take 100 MB, so the last one's are freed at once.
fn put_up(next: Loaded?) {
  if @loaded?.pixels is some(earlier) { earlier.close() }
  @loaded = next
}

task load {
  restart on @wanted

  if not @is_loading { return }
  id = @wanted else return put_up(none)
  put_up(Loaded { id, pixels: await panel_files.pixels_of(id) })
}

pub action open(file: File) {
  queue if running

  (panel, decoded) = await panel_files.read(file) catch fault { return refuse(fault) }
  await upkeep.protect(panel.id, () => await lay_down(file, panel, decoded))
}

// The file is stored first, so that no saved sketch names a panel that isn't there.
fn lay_down(file: File, panel: Panel, decoded: ImageBitmap) {
  claim before history.keep_if_saved(sketch) {
    identical(sketch.panel, some(panel)) and panel_files.store(panel.id, _) returned true
  }

  is_stored = await panel_files.store(panel.id, file)
  if is_stored and history.keep_if_saved(Sketch { ..saving.sketch, panel }) {
    studio.interrupt()
    put_up(Loaded { id: panel.id, pixels: decoded })
  } else {
    decoded.close()
    refuse(:no_room)
  }
}

fn refuse(fault: Fault) { toasts.show(fault.advice, kind: :error) }
