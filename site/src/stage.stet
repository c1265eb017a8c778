// The canvas, which turns the pointer into lines and keeps the picture up to date.
import browser
import ./artwork
import ./motion
import ./painter
import ./pencil
import ./pins { Pins }
import ./point { Point, at }
import ./scene
import ./shapes { Crop, Shape, picture_height, picture_width }
import ./sharpness { Sharpness }
import ./sketch { Sketch }
import ./studio { Gesture, Tool }
import ./sway { Sway }

// A hidden tab gets no frames, so the time from one to the next is limited.
const longest_frame = 0.2

// All that decides what's on the canvas. It's painted again only when this changes.
data Showing { sketch: Sketch, tool: Tool, gesture: Gesture?, sway: Sway, width: Int }

fn animate(canvas: HTMLCanvasElement) {
  var painted: Showing? = none, last_frame: F64? = none, sharpness = Sharpness {}
  loop {
    now = await Window.next_frame()
    seconds = min((now - (last_frame else now)) / 1000.0, longest_frame)
    last_frame = now
    motion.advance(seconds)
    sharpness.note_frame(seconds)

    is_moving = painted?.sway != motion.sway or studio.gesture is not none
    width = sharpness.width(canvas.client_width, window.device_pixel_ratio, is_moving)
    showing = Showing {
      sketch: studio.sketch_on_show,
      tool: studio.tool,
      gesture: studio.gesture,
      sway: motion.sway,
      width,
    }

    // A sketch is never shown before its panel has been loaded.
    if painted != showing and not artwork.is_loading {
      paint(canvas, showing)
      painted = showing
    }
  }
}

fn paint(canvas: HTMLCanvasElement, showing: Showing) {
  var picture = scene.picture(showing.sketch, studio.curtain, studio.in_front, showing.sway)
  picture.pencil = pencil_marks(showing)
  painter.paint(canvas, picture, Crop.of_picture(showing.width), artwork.pixels)
}

fn pencil_marks(showing: Showing) -> List<Shape> {
  if showing.tool == :panel { return [] }
  if showing.tool == :in_front and showing.sketch.panel is some(panel) {
    some(:outline(spots)) = showing.gesture?.trail else return pencil.outlines(panel)
    return pencil.outlines(panel) + pencil.line_so_far(spots)
  }

  if showing.gesture?.trail is some(:line(_, spots)) { return pencil.line_so_far(spots) }
  curtain = studio.curtain else return pencil.suggestion(showing.sketch)
  if showing.tool != :folds { return [] }
  pencil.construction(curtain.drapery.drape, curtain.pose(showing.sway))
}

fn follow(event: PointerEvent) {
  if studio.gesture is not none { studio.move(event.id, path_of(event)) }
  is_pressed = event.touch or event.pressure > 0.0
  if studio.tool == :folds and is_pressed {
    motion.ruffle(point_of(event), event.dx * picture_width / event.width)
  }
}

// A browser sends one event a frame, for all of the moves since the last. It lists them only on
// https or localhost.
fn path_of(event: PointerEvent) -> List<Point> {
  moves = match browser.event_of(event.handle)?.as<browser.PointerEvent>() {
    some(sent) if sent.supports("getCoalescedEvents") => sent.get_coalesced_events()
    else => []
  }

  if moves.is_empty() { return [point_of(event)] }
  corner = at(event.client_x - event.x, event.client_y - event.y)
  moves.map(move => in_picture(at(move.client_x, move.client_y) - corner, event))
}

fn point_of(event: PointerEvent) -> Point { in_picture(at(event.x, event.y), event) }

fn in_picture(on_canvas: Point, event: PointerEvent) -> Point {
  at(on_canvas.x * picture_width / event.width, on_canvas.y * picture_height / event.height)
}

// A pen that's lifted in another window is never reported.
task drop_line_on_blur {
  loop {
    await Window.wait_for(["blur"])
    studio.interrupt()
  }
}

pub view Stage(description: Str) {
  <div class="picture-frame">
    <canvas
      class.grabbing={studio.tool is :folds | :panel}
      role="img"
      aria-label={description}
      on.mount={await animate(element)}
      on.pointerdown={if event.button == 0 { studio.press(event.id, point_of(event)) }}
      on.pointermove={follow(event)}
      on.pointerup={studio.release(event.id)}
      on.pointercancel={studio.cancel(event.id)}
    ></canvas>
    if studio.tool == :folds { <Pins/> }
  </div>
}
