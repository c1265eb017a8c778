// Changes the sketch in steps, which Undo and Redo go back and forth through.
import extra/undo
import ./saving
import ./sketch { Sketch }

// Each sketch that's opened is on a new sheet, and the changes to it stay on that sheet.
data Version { sketch: Sketch, sheet: Int }

var sheet = 0
var steps = undo.History<Version>.new(max_steps: 200)
live current = Version { sketch: saving.sketch, sheet: @sheet }

// Where a slider's pull began. The pull becomes a step only when it ends, and only if it ends
// somewhere else. Until then, Undo and Redo show what it would leave.
var slid_from: Version? = none
live has_slid = @slid_from is some(start) and start != @current

pub live can_undo = @steps.can_undo() or @has_slid
pub live can_redo = @steps.can_redo() and not @has_slid

pub fn keep(sketch: Sketch) {
  if sketch == saving.sketch { return }
  end_slide()
  @steps.record(@current)
  saving.save_change(sketch)
}

// The same, except that a sketch which the browser can't save is no step at all.
pub fn keep_if_saved(sketch: Sketch) -> Bool {
  end_slide()
  before = copy @current
  if not saving.save_change_or_revert(sketch) { return false }
  @steps.record(before)
  true
}

// One pull of a slider makes many changes, which are undone together.
pub fn slide(sketch: Sketch) {
  if @slid_from is none { @slid_from = @current }
  saving.save_change(sketch)
}

// A browser doesn't report the end of a pull that changed nothing, so every other step calls this.
pub fn end_slide() {
  if @has_slid and @slid_from is some(start) { @steps.record(start) }
  @slid_from = none
}

// Replaces the whole sketch, as one step.
pub fn open(sketch: Sketch) {
  if sketch == saving.sketch { return }
  end_slide()
  @steps.record(@current)
  turn_to(Version { sketch, sheet: @sheet + 1 })
}

pub fn go_back() {
  end_slide()
  var earlier = copy @current
  if @steps.undo(edit earlier) { turn_to(earlier) }
}

pub fn go_forward() {
  end_slide()
  var later = copy @current
  if @steps.redo(edit later) { turn_to(later) }
}

// A drawing is put by whenever its sheet is left. So an Undo of My drawing swaps the two back.
fn turn_to(version: Version) {
  if version.sheet == @sheet { return saving.save_change(version.sketch) }
  @sheet = version.sheet
  saving.save_replacement(version.sketch)
}

pub fn forget() {
  @steps.clear()
  @slid_from = none
}

// Picks something from each sketch that Undo or Redo can bring back. The steps can be seen only by
// taking them, so a copy is taken to each of its ends.
pub fn gather<T: Owned>(pick: fn(Sketch) -> T) -> List<T> {
  var walked = copy @steps, version = Version { sketch: Sketch {}, sheet: 0 }, picked = List<T>()
  while walked.undo(edit version) { picked.push(pick(version.sketch)) }
  while walked.redo(edit version) { picked.push(pick(version.sketch)) }
  picked
}
