import browser
import ./examples { Example }
import ./painter
import ./scene

fn show(canvas: HTMLCanvasElement, example: Example) {
  sketch = example.sketch()
  painter.paint(canvas, scene.picture(sketch, sketch.drapery()))
}

view Page() {
  <main class="row">
    for example in Example.all {
      <canvas
        width="600"
        height="450"
        role="img"
        aria-label={example.label}
        on.mount={show(element, example)}
      ></canvas>
    }
  </main>
}
