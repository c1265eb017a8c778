// The sketch as it's kept in the browser, its earlier versions, and the drawing that's put by.
import storage
import extra/undo
import ./examples { Example, is_own }
import ./sketch { Sketch }

const sketch_key = "sketch"
const shelf_key = "put-by"

// After another tab's change, Undo here would erase that tab's work.
live saved = storage.slot(sketch_key, Example.shower.sketch(), on.outside_change: forget_history())

live shelf = storage.slot<Sketch?>(shelf_key, none)

// Each sketch that's opened is on a new sheet, and the changes to it stay on that sheet.
data Version { sketch: Sketch, sheet: Int }

var sheet = 0
var history = undo.History<Version>.new(max_steps: 200)
live current = Version { sketch: @saved.value, sheet: @sheet }

// Whether the latest step is a slider's, and that slider is still held.
var is_sliding = false

pub live sketch = @saved.value
pub live put_by = @shelf.value
pub live can_undo = @history.can_undo()
pub live can_redo = @history.can_redo()

// The panels that this tab shows, or that its Undo, Redo or My drawing can bring back.
live remembered_ids = panels_in(@history)

pub live panel_ids =
  Set.of(@remembered_ids + [@sketch.panel?.id, @put_by?.panel?.id].filter_map(it => it))

// A history shows its steps only by taking them, so a copy is taken to each of its ends.
fn panels_in(steps: undo.History<Version>) -> List<Text> {
  var walked = copy steps, version = Version { sketch: Sketch {}, sheet: 0 }, ids = List<Text?>()
  while walked.undo(edit version) { ids.push(version.sketch.panel?.id) }
  while walked.redo(edit version) { ids.push(version.sketch.panel?.id) }
  ids.filter_map(it => it)
}

// A reload brings back what's in storage, which after a failed save isn't what this tab shows.
pub fn can_bring_back(panel_id: Str) -> Bool {
  @panel_ids.has(panel_id)
    or [sketch_key, shelf_key].any(key => Storage.get(:local, key)?.contains(panel_id) else false)
}

fn forget_history() {
  @history.clear()
  @is_sliding = false
}

// One pull of a slider makes many changes, which are undone together.
pub fn keep(sketch: Sketch, is_slide: Bool = false) {
  if sketch == @saved.value { return }
  if not (is_slide and @is_sliding) { @history.record(@current) }
  @is_sliding = is_slide
  @saved.set(sketch)
}

// The same, except that a sketch which the browser can't save is no step at all.
pub fn keep_if_saved(sketch: Sketch) -> Bool {
  before = copy @current
  @saved.set(sketch)
  if @saved.has_failed {
    @saved.set(before.sketch)
    return false
  }

  @history.record(before)
  @is_sliding = false
  true
}

pub fn end_slide() { @is_sliding = false }

// Replaces the whole sketch, as one step.
pub fn open(sketch: Sketch) {
  if sketch == @saved.value { return }
  @history.record(@current)
  turn_to(Version { sketch, sheet: @sheet + 1 })
}

pub fn go_back() {
  var earlier = copy @current
  if @history.undo(edit earlier) { turn_to(earlier) }
}

pub fn go_forward() {
  var later = copy @current
  if @history.redo(edit later) { turn_to(later) }
}

// A drawing is put by whenever its sheet is left. So an Undo of My drawing swaps the two back.
fn turn_to(version: Version) {
  if version.sheet != @sheet and is_own(@saved.value) { @shelf.set(@saved.value) }
  @is_sliding = false
  @sheet = version.sheet
  @saved.set(version.sketch)
}
