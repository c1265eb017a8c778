// Saves the cloth in the pose that it's in at this moment.
import browser
import icons { Icon }
import widgets/toasts
import ./motion
import ./painter
import ./scene
import ./shapes { Picture }
import ./studio
import ./svg

const saved_width = 2000

fn current_picture() -> Picture { scene.picture(studio.shown, studio.curtain, motion.sway) }

action save_png(picture: Picture, name: Text) {
  queue if running

  canvas = document.create_element("canvas")
  painter.paint(canvas, picture, saved_width, none)
  if await canvas.blob("image/png") is some(blob) {
    Files.download(File([blob], name, type: "image/png"))
  } else {
    toasts.show("The browser couldn't make the picture.", kind: :error)
  }
}

fn save_svg() {
  curtain = studio.curtain else return
  text = svg.of_cloth(curtain.drapery, curtain.pose(motion.sway))
  Files.download(File([text], "cloth.svg", type: "image/svg+xml"))
}

pub view Downloads() {
  <fieldset disabled={studio.curtain is none}>
    <legend>"Download"</legend>
    <div class="choices">
      <button on.click={save_png(current_picture(), "drapery.png")}>
        <Icon name={icons.image}/>
        "Whole picture"
      </button>
    </div>
    <div class="choices">
      <button on.click={save_png(Picture { cloth: current_picture().cloth }, "cloth.png")}>
        "Cloth as PNG"
      </button>
      <button on.click={save_svg()}>"Cloth as SVG"</button>
    </div>
    <small class="muted">
      "The cloth comes on a clear background, to drop into your own panel."
    </small>
  </fieldset>
}
