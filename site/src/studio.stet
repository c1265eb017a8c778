// The tool in hand, the line that's being drawn, and the ways to change the sketch.
import ./curtain { hang }
import ./library
import ./point { Point }
import ./sketch { Part, Refusal, Sketch }
import ./strokes { Spot, spot_near }

pub table Tool | label: Str | part: Part? {
  rail         | "Rail"     | :rail
  hem          | "Hem"      | :hem
  draft        | "Draft"    | :draft
  folds        | "Folds"    | none
}

// A line that's being drawn, and the pointer that's drawing it. Any other pointer is ignored.
pub data Gesture { pointer: Int, part: Part, spots: List<Spot> }

pub live sketch = library.sketch

var chosen_tool = Tool.hem
pub var gesture: Gesture? = none
pub var refusal: Refusal? = none

// What was left when the last line, a rail, removed the hem. That's news only while Undo would
// bring the hem back, which a slider or another tab can put an end to.
var bared: Sketch? = none
pub live has_lost_hem = @bared == @sketch and library.can_undo

// A tool can't be used until the lines before it are there.
pub fn can_use(tool: Tool) -> Bool {
  match tool {
    :rail => true
    :hem => @sketch.rail is not none
    :draft | :folds => @sketch.rail is not none and @sketch.hem is not none
  }
}

pub live tool = [@chosen_tool, Tool.hem].first_where(it => can_use(it)) else Tool.rail

// The sketch with the line so far.
live preview = if @gesture is some(gesture) { redrawn_by(gesture) } else { none }

// The Folds tool shows the cloth in still air, so that each fold stays by its pin.
pub live shown = if @tool == :folds {
  Sketch { ..@sketch, draft: none }
} else {
  @preview else @sketch
}

pub live is_shaping = @preview is not none and @gesture?.part != :draft
pub live curtain = hang(@shown, is_hem_finished: not (@is_shaping and @gesture?.part == :hem))

fn redrawn_by(gesture: Gesture) -> Sketch? {
  some(@sketch.redrawn(gesture.part, gesture.spots, is_finished: false)) catch _ { none }
}

// Drops a line that's half drawn, and whatever was said about the last one.
pub fn interrupt() {
  @gesture = none
  @refusal = none
  @bared = none
}

pub fn pick(tool: Tool) {
  interrupt()
  @chosen_tool = tool
}

pub fn change(sketch: Sketch) {
  interrupt()
  library.keep(sketch)
}

pub fn open(sketch: Sketch) {
  library.open(sketch)
  pick(if sketch.rail is none { :rail } else { :hem })
}

pub fn undo() {
  interrupt()
  library.go_back()
}

pub fn redo() {
  interrupt()
  library.go_forward()
}

// The lines go, and the fabric and the panel stay.
pub fn start_over() {
  open(Sketch { ..@sketch, rail: none, hem: none, draft: none, turned: [] })
}

pub fn still_the_air() { change(Sketch { ..@sketch, draft: none }) }

pub fn remove_panel() { change(Sketch { ..@sketch, panel: none }) }

pub fn press(pointer: Int, point: Point) {
  // If the same pointer comes down again, its release was lost, and its old line is dropped.
  if @gesture is some(gesture) and gesture.pointer != pointer { return }
  part = @tool.part else return
  interrupt()
  @gesture = Gesture { pointer, part, spots: [spot_near(point)] }
}

pub fn move(pointer: Int, point: Point) {
  if edit @gesture is some(gesture) and gesture.pointer == pointer {
    strokes.extend(edit gesture.spots, spot_near(point))
  }
}

pub fn cancel(pointer: Int) {
  if @gesture?.pointer == pointer { interrupt() }
}

pub fn release(pointer: Int) {
  if @gesture?.pointer != pointer { return }
  finished = @gesture.take() else return
  had_hem = @sketch.hem is not none
  redrawn = @sketch.redrawn(finished.part, finished.spots) catch refusal {
    @refusal = refusal
    return
  }

  library.keep(redrawn)
  if had_hem and redrawn.hem is none { @bared = redrawn }

  // The tools lead through a first drawing. After that, one hem is usually followed by another.
  if finished.part == :rail { @chosen_tool = :hem }
  if finished.part == :hem and not had_hem { @chosen_tool = :draft }
}
