// Saves the cloth in the pose that it's in at this moment.
import browser
import icons { Icon }
import widgets/toasts
import ./motion
import ./painter
import ./panel { Panel }
import ./panel_files
import ./scene
import ./shapes { Crop, Picture }
import ./sketch { Sketch }
import ./studio
import ./svg

const saved_width = 2000

fn current_picture() -> Picture {
  scene.picture(studio.sketch_on_show, studio.curtain, studio.in_front, motion.sway)
}

fn save_whole_picture() {
  picture = current_picture()
  panel = studio.sketch_on_show.panel

  // A panel is saved with no paper under it.
  backdrop = if panel is none { picture.backdrop } else { [] }
  save_png(Picture { ..picture, backdrop }, panel, "drapery.png")
}

fn save_cloth() {
  Picture { cloth, cloth_opacity, cutouts, .. } = current_picture()
  save_png(Picture { cloth, cloth_opacity, cutouts }, studio.sketch_on_show.panel, "cloth.png")
}

action save_png(picture: Picture, panel: Panel?, name: Text) {
  queue if running

  if await png_of(picture, panel) is some(blob) {
    Files.download(File([blob], name, type: "image/png"))
  } else {
    toasts.show("The browser couldn't make the picture.", kind: :error)
  }
}

fn png_of(picture: Picture, panel: Panel?) -> Blob? {
  // The page may have gone on to another panel by now, so this one's pixels are loaded afresh.
  var pixels: ImageBitmap? = none
  if picture.panel is not none { pixels = try await panel_files.pixels_of(try panel?.id) }

  canvas = document.create_element("canvas")
  painter.paint(canvas, picture, panel?.crop() else Crop.of_picture(saved_width), pixels)
  if pixels is some(used) { used.close() }
  await canvas.blob("image/png")
}

fn save_svg() {
  curtain = studio.curtain else return
  pose = curtain.pose(motion.sway)
  Sketch { opacity, panel, .. } = studio.sketch_on_show
  text = svg.of_cloth(curtain.drapery, pose, opacity, panel, studio.in_front)
  Files.download(File([text], "cloth.svg", type: "image/svg+xml"))
}

pub view Downloads() {
  <fieldset disabled={studio.curtain is none}>
    <legend>"Download"</legend>
    <div class="choices">
      <button on.click={save_whole_picture()}>
        <Icon name={icons.image}/>
        "Whole picture"
      </button>
    </div>
    <div class="choices">
      <button on.click={save_cloth()}>"Cloth as PNG"</button>
      <button on.click={save_svg()}>"Cloth as SVG"</button>
    </div>
    <small class="muted">
      "The cloth comes on a clear background, to drop into your own panel."
    </small>
  </fieldset>
}
