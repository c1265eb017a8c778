import browser
import ./cloth { Cloth }
import ./drape { Drape }
import ./drapery { Drapery }
import ./painter
import ./point { Point, at }
import ./pose { Pose }

const rail = [at(130.0, 90.0), at(640.0, 90.0)]

const hem = [
  (110, 590), (150, 604), (205, 602), (222, 588), (200, 574), (184, 562), (205, 550), (250, 552),
  (275, 566), (258, 584), (250, 602), (290, 614), (350, 610), (378, 594), (356, 578), (338, 564),
  (362, 550), (420, 550), (452, 564), (436, 582), (424, 600), (460, 614), (520, 612), (556, 596),
  (536, 580), (520, 566), (548, 554), (600, 556), (640, 572), (668, 590),
]

fn show(canvas: HTMLCanvasElement) {
  drape = Drape(Cloth(rail, hem.map(((x, y)) => at(F64(x), F64(y)))), :below, [], 14)
  painter.paint(canvas, Drapery(drape, :dots, :lemon, -35).draw(Pose(drape.cloth)))
}

view Page() {
  <main>
    <canvas
      width="1000"
      height="750"
      role="img"
      aria-label="Cloth"
      on.mount={show(element)}
    ></canvas>
  </main>
}
