// Keeps the sketch, and the drawing that's put by, in the browser's storage, which may be full.
import json
import storage
import ./examples { Example, is_own }
import ./history
import ./sketch { Sketch }

const sketch_key = "sketch"
const put_by_key = "put-by"

live sketch_slot = storage.slot(sketch_key, Example.shower.sketch(), on.outside_change: give_way())
live put_by_slot = storage.slot<Sketch?>(put_by_key, none)

// What's in this tab alone, since storage has had no room to put a drawing by.
type Backlog =
  | nothing
  // The drawing waits for the next replacement. Meanwhile the sketch is saved as usual.
  | drawing(Sketch)
  // The sketch is held back too, since saving it would erase a drawing. Each change tries again.
  | drawing_and_sketch(drawing: Sketch, sketch: Sketch)

var backlog = Backlog.nothing

live waiting_drawing: Sketch? = match @backlog {
  :nothing => none
  :drawing(drawing) | :drawing_and_sketch(drawing, _) => drawing
}

pub live sketch = if @backlog is :drawing_and_sketch(_, held) { held } else { @sketch_slot.value }
pub live put_by = if @waiting_drawing is none { @put_by_slot.value } else { @waiting_drawing }
pub live is_held_back = @backlog is :drawing_and_sketch(_, _)

// Saves a change to the sketch that's on the page.
pub fn save_change(sketch: Sketch) {
  match @backlog {
    :drawing_and_sketch(drawing, _) => put_by_then_save(drawing, sketch)
    else => @sketch_slot.set(sketch)
  }
}

// The same, except that a change which doesn't reach storage is taken back, and gives false.
pub fn save_change_or_revert(sketch: Sketch) -> Bool {
  before = copy @sketch
  save_change(sketch)
  is_saved = not (@is_held_back or @sketch_slot.has_failed)
  if not is_saved { save_change(before) }
  is_saved
}

// Saves another sketch in place of the one on the page, which is put by if it's someone's own.
pub fn save_replacement(sketch: Sketch) {
  if is_own(@sketch) { return put_by_then_save(@sketch, sketch) }
  drawing = @waiting_drawing else return @sketch_slot.set(sketch)
  put_by_then_save(drawing, sketch)
}

// Whether a reload could bring this text back. After a failed save, this tab shows something else.
pub fn is_in_storage(text: Str) -> Bool {
  [sketch_key, put_by_key].any(key => Storage.get(:local, key)?.contains(text) else false)
}

// Full storage still takes a shorter text, so the drawing has to be put by first.
fn put_by_then_save(drawing: Sketch, sketch: Sketch) {
  if try_to_store_both(drawing, sketch) {
    @backlog = :nothing
  } else if would_erase_a_drawing(sketch) {
    @backlog = :drawing_and_sketch(drawing, sketch)
  } else {
    @backlog = :drawing(drawing)
    @sketch_slot.set(sketch)
  }
}

// Returns whether the drawing is now put by in storage.
fn try_to_store_both(drawing: Sketch, sketch: Sketch) -> Bool {
  earlier = Storage.get(:local, put_by_key)
  @put_by_slot.set(copy drawing)
  if @put_by_slot.has_failed { return false }
  @sketch_slot.set(sketch)

  // A sketch that can't be saved may be the drawing that was put by, and that was its only copy.
  if @sketch_slot.has_failed and is_own(sketch) and earlier is some(text) {
    return not Storage.set(:local, put_by_key, text)
  }

  true
}

fn would_erase_a_drawing(sketch: Sketch) -> Bool {
  text = Storage.get(:local, sketch_key) else return false
  json.try_decode<Sketch>(text) is some(stored) and stored != sketch and is_own(stored)
}

// After another tab's change, a late save here would erase that tab's work, and so would Undo.
fn give_way() {
  @backlog = :nothing
  history.forget()
}
