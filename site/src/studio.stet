// The page's state: the sketch, the tool in hand, and the line that's being drawn.
import ./examples { Example }
import ./point { Point }
import ./sketch { Part, Refusal, Sketch }
import ./strokes { Spot, spot_near }

pub table Tool | label: Str | part: Part? {
  rail         | "Rail"     | :rail
  hem          | "Hem"      | :hem
}

// A line that's being drawn, and the pointer that's drawing it. Any other pointer is ignored.
pub data Gesture { pointer: Int, part: Part, spots: List<Spot> }

pub var sketch = Example.shower.sketch()
var chosen_tool = Tool.hem
pub var gesture: Gesture? = none
pub var refusal: Refusal? = none

// A tool can't be used until the lines before it are there.
pub fn can_use(tool: Tool) -> Bool { tool == :rail or @sketch.rail is not none }

pub live tool = if can_use(@chosen_tool) { @chosen_tool } else { Tool.rail }

// What the sketch would be if the pen were lifted now.
live preview = if @gesture is some(gesture) { redrawn_by(gesture) } else { none }

pub live shown = @preview else @sketch
live is_hem_finished = @preview is none or @tool != :hem
pub live drapery = @shown.drapery(is_hem_finished: @is_hem_finished)

fn redrawn_by(gesture: Gesture) -> Sketch? {
  some(@sketch.redrawn(gesture.part, gesture.spots)) catch _ { none }
}

// Drops a line that's half drawn, and whatever was said about the last one.
pub fn interrupt() {
  @gesture = none
  @refusal = none
}

pub fn pick(tool: Tool) {
  interrupt()
  @chosen_tool = tool
}

pub fn open(sketch: Sketch) {
  pick(if sketch.rail is none { :rail } else { :hem })
  @sketch = sketch
}

// The lines go, and the fabric stays.
pub fn start_over() {
  open(Sketch { ..@sketch, rail: none, hem: none, turned: [] })
}

pub fn press(pointer: Int, point: Point) {
  if @gesture is not none { return }
  part = @tool.part else return
  @refusal = none
  @gesture = Gesture { pointer, part, spots: [spot_near(point)] }
}

pub fn move(pointer: Int, point: Point) {
  if edit @gesture is some(gesture) and gesture.pointer == pointer {
    strokes.extend(edit gesture.spots, spot_near(point))
  }
}

pub fn cancel(pointer: Int) {
  if @gesture?.pointer == pointer { interrupt() }
}

pub fn release(pointer: Int) {
  if @gesture?.pointer != pointer { return }
  finished = @gesture.take() else return
  @sketch = @sketch.redrawn(finished.part, finished.spots) catch refusal {
    @refusal = refusal
    return
  }

  if finished.part == :rail { @chosen_tool = :hem }
}
