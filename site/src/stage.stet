// The canvas, which turns the pointer into lines and keeps the picture up to date.
import browser
import ./painter
import ./pencil
import ./point { Point, at }
import ./scene
import ./shapes { picture_height, picture_width }
import ./sketch { Sketch }
import ./studio { Gesture }

// More pixels than this cost frames, and can hardly be seen.
const widest_canvas = 2000

// All that decides what's on the canvas. It's painted again only when this changes.
data Frame { sketch: Sketch, gesture: Gesture?, width: Int }

fn animate(canvas: HTMLCanvasElement) {
  var painted: Frame? = none
  loop {
    width = (F64(canvas.client_width) * window.device_pixel_ratio).to_int_clamped(4, widest_canvas)
    frame = Frame { sketch: studio.shown, gesture: studio.gesture, width }
    if painted != frame {
      paint(canvas, frame)
      painted = frame
    }

    _ = await Window.next_frame()
  }
}

fn paint(canvas: HTMLCanvasElement, frame: Frame) {
  var picture = scene.picture(frame.sketch, studio.drapery)
  picture.pencil = match frame.gesture {
    some(gesture) => pencil.line_so_far(gesture.spots)
    none => pencil.suggestion(frame.sketch)
  }

  painter.paint(canvas, picture, frame.width)
}

fn point_of(event: PointerEvent) -> Point {
  at(event.x * picture_width / event.width, event.y * picture_height / event.height)
}

// A pen that's lifted in another window is never reported.
task drop_line_on_blur {
  loop {
    await Window.wait_for(["blur"])
    studio.interrupt()
  }
}

pub view Stage(description: Str) {
  <div class="panel">
    <canvas
      role="img"
      aria-label={description}
      on.mount={await animate(element)}
      on.pointerdown={if event.button == 0 { studio.press(event.id, point_of(event)) }}
      on.pointermove={studio.move(event.id, point_of(event))}
      on.pointerup={studio.release(event.id)}
      on.pointercancel={studio.cancel(event.id)}
    ></canvas>
  </div>
}
