// The sketch as it's kept in the browser, its earlier versions, and the drawing that's put by.
import json
import storage
import extra/undo
import ./examples { Example, is_own }
import ./sketch { Sketch }

const sketch_key = "sketch"
const shelf_key = "put-by"

live saved = storage.slot(sketch_key, Example.shower.sketch(), on.outside_change: give_way())
live shelf = storage.slot<Sketch?>(shelf_key, none)

// A drawing that's put by in this tab alone, since storage has had no room for it.
var unshelved: Sketch? = none

// The sketch on the page, while saving it would erase a drawing that couldn't be put by.
var held_back: Sketch? = none

// Each sketch that's opened is on a new sheet, and the changes to it stay on that sheet.
data Version { sketch: Sketch, sheet: Int }

var sheet = 0
var history = undo.History<Version>.new(max_steps: 200)
live current = Version { sketch: @sketch, sheet: @sheet }

// Where a slider's pull began. The pull joins the history only when it ends, and only if it ends
// somewhere else. Until then, Undo and Redo show what it would leave.
var slid_from: Version? = none
live has_slid = @slid_from is some(start) and start != @current

pub live sketch = @held_back else @saved.value
pub live put_by = if @unshelved is none { @shelf.value } else { @unshelved }
pub live is_held_back = @held_back is not none
pub live can_undo = @history.can_undo() or @has_slid
pub live can_redo = @history.can_redo() and not @has_slid

// The panels that this tab shows, or that its Undo, Redo or My drawing can bring back.
live remembered_ids = panels_in(@history)

pub live panel_ids =
  Set.of(@remembered_ids + [@sketch.panel?.id, @put_by?.panel?.id].filter_map(it => it))

// A history shows its steps only by taking them, so a copy is taken to each of its ends.
fn panels_in(steps: undo.History<Version>) -> List<Text> {
  var walked = copy steps, version = Version { sketch: Sketch {}, sheet: 0 }, ids = List<Text?>()
  while walked.undo(edit version) { ids.push(version.sketch.panel?.id) }
  while walked.redo(edit version) { ids.push(version.sketch.panel?.id) }
  ids.filter_map(it => it)
}

// A reload brings back what's in storage, which after a failed save isn't what this tab shows.
pub fn can_bring_back(panel_id: Str) -> Bool {
  @panel_ids.has(panel_id)
    or [sketch_key, shelf_key].any(key => Storage.get(:local, key)?.contains(panel_id) else false)
}

// After another tab's change, Undo here would erase that tab's work, and so would a late save.
fn give_way() {
  @history.clear()
  @slid_from = none
  @unshelved = none
  @held_back = none
}

pub fn keep(sketch: Sketch) {
  if sketch == @sketch { return }
  end_slide()
  @history.record(@current)
  save(sketch)
}

// The same, except that a sketch which the browser can't save is no step at all.
pub fn keep_if_saved(sketch: Sketch) -> Bool {
  end_slide()
  before = copy @current
  save(sketch)
  if @is_held_back or @saved.has_failed {
    save(before.sketch)
    return false
  }

  @history.record(before)
  true
}

// One pull of a slider makes many changes, which are undone together.
pub fn slide(sketch: Sketch) {
  if @slid_from is none { @slid_from = @current }
  save(sketch)
}

// A browser doesn't report the end of a pull that changed nothing, so every other step calls this.
pub fn end_slide() {
  if @has_slid and @slid_from is some(start) { @history.record(start) }
  @slid_from = none
}

// Replaces the whole sketch, as one step.
pub fn open(sketch: Sketch) {
  if sketch == @sketch { return }
  end_slide()
  @history.record(@current)
  turn_to(Version { sketch, sheet: @sheet + 1 })
}

pub fn go_back() {
  end_slide()
  var earlier = copy @current
  if @history.undo(edit earlier) { turn_to(earlier) }
}

pub fn go_forward() {
  end_slide()
  var later = copy @current
  if @history.redo(edit later) { turn_to(later) }
}

// A drawing is put by whenever its sheet is left. So an Undo of My drawing swaps the two back.
fn turn_to(version: Version) {
  if version.sheet == @sheet { return save(version.sketch) }
  if is_own(@sketch) { @unshelved = @sketch }
  @sheet = version.sheet
  save_other(version.sketch)
}

// Saves a change to the sketch that's on the page.
fn save(sketch: Sketch) {
  if @is_held_back { save_other(sketch) } else { @saved.set(sketch) }
}

// Saves a sketch in place of one from another sheet. Full storage still takes a shorter text, so a
// drawing that's saved there has to reach the shelf first.
fn save_other(sketch: Sketch) {
  @held_back = none
  if @unshelved is none { return @saved.set(sketch) }
  if shelve_and_save(sketch) {
    @unshelved = none
  } else if stored_sketch() is some(stored) and stored != sketch and is_own(stored) {
    @held_back = sketch
  } else {
    @saved.set(sketch)
  }
}

// Returns whether the unshelved drawing is now on the shelf.
fn shelve_and_save(sketch: Sketch) -> Bool {
  earlier = Storage.get(:local, shelf_key)
  @shelf.set(@unshelved)
  if @shelf.has_failed { return false }
  @saved.set(sketch)

  // A drawing that can't be saved may have come off the shelf, which was then its only copy.
  if @saved.has_failed and is_own(sketch) and earlier is some(text) {
    return not Storage.set(:local, shelf_key, text)
  }

  true
}

fn stored_sketch() -> Sketch? { json.try_decode<Sketch>(try Storage.get(:local, sketch_key)) }
