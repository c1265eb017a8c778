// The tool in hand, the line that's being drawn, and the ways to change the sketch.
import ./curtain { hang }
import ./history
import ./in_front { InFront }
import ./panel { Panel, Zoom }
import ./point { Point }
import ./saving
import ./sketch { Part, Refusal, Sketch }
import ./strokes { Spot, spot_near }

pub table Tool | label: Str | part: Part? {
  rail         | "Rail"     | :rail
  hem          | "Hem"      | :hem
  draft        | "Draft"    | :draft
  folds        | "Folds"    | none
  panel        | "Panel"    | none
  in_front     | "In front" | none
}

// Unlike a line, a drag goes on outside the picture.
pub type Trail =
  | line(part: Part, spots: List<Spot>)
  | outline(spots: List<Spot>)
  | drag(from: Point, to: Point)

// What a pointer has done since it came down. Any other pointer is ignored.
pub data Gesture { pointer: Int, trail: Trail }

// The sketch as it stands, without any line or drag that's under way.
pub live sketch = saving.sketch

var chosen_tool = Tool.hem
pub var gesture: Gesture? = none
pub var refusal: Refusal? = none

// What was left when the last line, a rail, removed the hem. That's news only while Undo would
// bring the hem back, which a slider or another tab can put an end to.
var bared: Sketch? = none
pub live has_lost_hem = @bared == @sketch and history.can_undo

// A tool can't be used until the lines before it are there, or the panel that it works on.
pub fn can_use(tool: Tool) -> Bool {
  match tool {
    :rail => true
    :hem => @sketch.rail is not none
    :draft | :folds => @sketch.rail is not none and @sketch.hem is not none
    :panel | :in_front => @sketch.panel is not none
  }
}

pub live tool = [@chosen_tool, Tool.hem].first_where(it => can_use(it)) else Tool.rail

live part_in_hand = if @gesture?.trail is some(:line(part, _)) { some(part) } else { none }

// The sketch as it would be with the line that's being drawn, if that line would be taken so far.
live with_line_so_far = match @gesture?.trail {
  some(:line(part, spots)) => redrawn_so_far(part, spots)
  else => none
}

// Whether that line is a rail or a hem.
pub live is_shaping = @with_line_so_far is not none and @part_in_hand != :draft

// This has the lines that the cloth is hung from. The Folds tool leaves out the draft, so that each
// fold stays by its pin.
live sketch_to_hang = if @tool == :folds {
  Sketch { ..@sketch, draft: none }
} else {
  @with_line_so_far else @sketch
}

pub live curtain =
  hang(@sketch_to_hang, is_hem_finished: not (@is_shaping and @part_in_hand == :hem))

// This is what's painted and downloaded. It differs from `sketch_to_hang` only by a drag of the
// panel that's under way, so that the cloth isn't hung again at each step of the drag.
pub live sketch_on_show = if @gesture?.trail is some(:drag(from, to)) {
  dragged(to - from)
} else {
  @sketch_to_hang
}

// The rims are found again only when the outlines change.
live outlines = @sketch.panel?.outlines else []
pub live in_front = InFront(@outlines)

fn redrawn_so_far(part: Part, spots: [Spot]) -> Sketch? {
  some(@sketch.redrawn(part, spots, is_finished: false)) catch _ { none }
}

fn dragged(step: Point) -> Sketch {
  Sketch { ..@sketch, panel: @sketch.panel.map(panel => panel.dragged(step)) }
}

// Drops a line that's half drawn, and whatever was said about the last one.
pub fn interrupt() {
  @gesture = none
  @refusal = none
  @bared = none
}

pub fn pick(tool: Tool) {
  interrupt()
  @chosen_tool = tool
}

pub fn change(sketch: Sketch) {
  interrupt()
  history.keep(sketch)
}

pub fn open(sketch: Sketch) {
  history.open(sketch)
  pick(if sketch.rail is none { :rail } else { :hem })
}

pub fn undo() {
  interrupt()
  history.go_back()
}

pub fn redo() {
  interrupt()
  history.go_forward()
}

// The lines go, and the fabric and the panel stay.
pub fn start_over() {
  open(Sketch { ..@sketch, rail: none, hem: none, draft: none, turned: [] })
}

pub fn still_the_air() { change(Sketch { ..@sketch, draft: none }) }

pub fn remove_panel() { change(Sketch { ..@sketch, panel: none }) }

pub fn clear_outlines() {
  panel = @sketch.panel else return
  change(Sketch { ..@sketch, panel: Panel { ..panel, outlines: [] } })
}

// A change by a slider that's still being pulled.
pub fn slide(sketch: Sketch) { history.slide(sketch) }

pub fn end_slide() { history.end_slide() }

pub fn slide_zoom(zoom: Zoom) {
  panel = @sketch.panel else return
  slide(Sketch { ..@sketch, panel: panel.zoomed(zoom) })
}

pub fn press(pointer: Int, point: Point) {
  // If the same pointer comes down again, its release was lost, and its old line is dropped.
  if @gesture is some(gesture) and gesture.pointer != pointer { return }
  trail = match @tool {
    :panel => Trail.drag(point, point)
    :in_front => Trail.outline([spot_near(point)])
    else => Trail.line(@tool.part else return, [spot_near(point)])
  }

  interrupt()
  @gesture = Gesture { pointer, trail }
}

pub fn move(pointer: Int, path: [Point]) {
  if edit @gesture is some(gesture) and gesture.pointer == pointer {
    for point in path {
      match edit gesture.trail {
        :line(_, spots) | :outline(spots) => strokes.extend(edit spots, spot_near(point))
        :drag(_, to) => to = point
      }
    }
  }
}

pub fn cancel(pointer: Int) {
  if @gesture?.pointer == pointer { interrupt() }
}

pub fn release(pointer: Int) {
  if @gesture?.pointer != pointer { return }
  finished = @gesture.take() else return
  match finished.trail {
    :line(part, spots) => finish_line(part, spots)
    :outline(spots) => history.keep(@sketch.outlined(spots)) catch refusal { @refusal = refusal }
    :drag(from, to) => history.keep(dragged(to - from))
  }
}

fn finish_line(part: Part, spots: [Spot]) {
  had_hem = @sketch.hem is not none
  redrawn = @sketch.redrawn(part, spots) catch refusal {
    @refusal = refusal
    return
  }

  history.keep(redrawn)
  if had_hem and redrawn.hem is none { @bared = redrawn }

  // The tools lead through a first drawing. After that, one hem is usually followed by another.
  if part == :rail { @chosen_tool = :hem }
  if part == :hem and not had_hem { @chosen_tool = :draft }
}
