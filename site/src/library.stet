// The sketch as it's kept in the browser, and its earlier versions.
import storage
import extra/undo
import ./examples { Example }
import ./sketch { Sketch }

// After another tab's change, Undo here would erase that tab's work.
live saved = storage.slot("sketch", Example.shower.sketch(), on.outside_change: forget_history())

var history = undo.History<Sketch>.new(max_steps: 200)

// Whether the latest step is a slider's, and that slider is still held.
var is_sliding = false

pub live sketch = @saved.value
pub live can_undo = @history.can_undo()
pub live can_redo = @history.can_redo()

fn forget_history() {
  @history.clear()
  @is_sliding = false
}

// One pull of a slider makes many changes, which are undone together.
pub fn keep(sketch: Sketch, is_slide: Bool = false) {
  if sketch == @saved.value { return }
  if not (is_slide and @is_sliding) { @history.record(@saved.value) }
  @is_sliding = is_slide
  @saved.set(sketch)
}

pub fn end_slide() { @is_sliding = false }

pub fn go_back() {
  var earlier = copy @saved.value
  if @history.undo(edit earlier) { restore(earlier) }
}

pub fn go_forward() {
  var later = copy @saved.value
  if @history.redo(edit later) { restore(later) }
}

fn restore(sketch: Sketch) {
  @is_sliding = false
  @saved.set(sketch)
}
