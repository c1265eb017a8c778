// The canvas, which turns the pointer into lines and keeps the picture up to date.
import browser
import ./artwork
import ./motion
import ./painter
import ./pencil
import ./pins { Pins }
import ./point { Point, at }
import ./scene
import ./shapes { Crop, Shape, picture_height, picture_width }
import ./sharpness { Sharpness }
import ./sketch { Sketch }
import ./studio { Gesture, Tool }
import ./sway { Sway }

// A hidden tab gets no frames, so the time from one to the next is limited.
const longest_frame = 0.2

// All that decides what's on the canvas. It's painted again only when this changes.
data Showing { sketch: Sketch, tool: Tool, gesture: Gesture?, sway: Sway, width: Int }

fn animate(canvas: HTMLCanvasElement) {
  var painted: Showing? = none, last_frame: F64? = none, sharpness = Sharpness {}
  loop {
    now = await Window.next_frame()
    seconds = min((now - (last_frame else now)) / 1000.0, longest_frame)
    last_frame = now
    motion.advance(seconds)
    sharpness.note_frame(seconds)

    is_moving = painted?.sway != motion.sway or studio.gesture is not none
    width = sharpness.width(canvas.client_width, window.device_pixel_ratio, is_moving)
    showing = Showing {
      sketch: studio.shown,
      tool: studio.tool,
      gesture: studio.gesture,
      sway: motion.sway,
      width,
    }

    // A sketch is never shown before its panel has been loaded.
    if painted != showing and not artwork.is_loading {
      paint(canvas, showing)
      painted = showing
    }
  }
}

fn paint(canvas: HTMLCanvasElement, showing: Showing) {
  var picture = scene.picture(showing.sketch, studio.curtain, showing.sway)
  picture.pencil = pencil_marks(showing)
  painter.paint(canvas, picture, Crop.of_picture(showing.width), artwork.pixels)
}

fn pencil_marks(showing: Showing) -> List<Shape> {
  if showing.tool == :panel { return [] }
  if showing.tool == :in_front and showing.sketch.panel is some(panel) {
    some(:outline(spots)) = showing.gesture?.trail else return pencil.outlines(panel)
    return pencil.outlines(panel) + pencil.line_so_far(spots)
  }

  if showing.gesture?.trail is some(:line(_, spots)) { return pencil.line_so_far(spots) }
  curtain = studio.curtain else return pencil.suggestion(showing.sketch)
  if showing.tool != :folds { return [] }
  pencil.construction(curtain.drapery.drape, curtain.pose(showing.sway))
}

fn follow(event: PointerEvent) {
  studio.move(event.id, point_of(event))
  is_pressed = event.touch or event.pressure > 0.0
  if studio.tool == :folds and is_pressed {
    motion.ruffle(point_of(event), event.dx * picture_width / event.width)
  }
}

fn point_of(event: PointerEvent) -> Point {
  at(event.x * picture_width / event.width, event.y * picture_height / event.height)
}

// A pen that's lifted in another window is never reported.
task drop_line_on_blur {
  loop {
    await Window.wait_for(["blur"])
    studio.interrupt()
  }
}

pub view Stage(description: Str) {
  <div class="panel">
    <canvas
      class.grabbing={studio.tool is :folds | :panel}
      role="img"
      aria-label={description}
      on.mount={await animate(element)}
      on.pointerdown={if event.button == 0 { studio.press(event.id, point_of(event)) }}
      on.pointermove={follow(event)}
      on.pointerup={studio.release(event.id)}
      on.pointercancel={studio.cancel(event.id)}
    ></canvas>
    if studio.tool == :folds { <Pins/> }
  </div>
}
