// Lines for the tests to hang cloth between.
import math { tau }
import ./panel { Panel }
import ./point { Point, at }

pub const level_rail = [at(200.0, 100.0), at(800.0, 100.0)]
pub const level_hem = [at(200.0, 600.0), at(800.0, 600.0)]

// One pleat: right to 600, back and up to 400, and right again.
pub const pleated_hem = [
  at(200.0, 620.0), at(400.0, 620.0), at(570.0, 620.0), at(600.0, 600.0), at(570.0, 580.0),
  at(430.0, 580.0), at(400.0, 560.0), at(430.0, 540.0), at(600.0, 540.0), at(800.0, 540.0),
]

// A hem like a row of handwritten e's. With a swing of less than 600 / (tau * count), it only
// waves.
pub fn looping_hem(count: Int, swing: F64) -> List<Point> {
  List.filled_by(241, i => {
    share = F64(i) / 240.0
    angle = share * F64(count) * tau
    at(200.0 + 600.0 * share + swing * angle.sin(), 580.0 + 25.0 * angle.cos())
  })
}

// Strokes for the strongest of drafts.
pub const leftward = [at(800.0, 400.0), at(50.0, 500.0)]
pub const rightward = [at(200.0, 300.0), at(950.0, 550.0)]

pub const tall_panel = Panel { id: "tall", width: 1000, height: 1500 }

// Any point of the picture, for a test that scribbles.
pub data Jot { x: u8, y: u8 }

pub fn scribble(start: Jot, next: Jot, rest: [Jot]) -> List<Point> {
  jots: List<Jot> = [start, next]
  (jots + rest).map(jot => at(F64(jot.x) * 3.9, F64(jot.y) * 2.9))
}

// How many times a path goes round a point. A canvas fills wherever that isn't 0.
pub fn winding(path: [Point], point: Point) -> Int {
  var turns = 0
  for i, from in path {
    to = path[(i + 1) % path.size]
    side = (to.x - from.x) * (point.y - from.y) - (point.x - from.x) * (to.y - from.y)
    if from.y <= point.y < to.y and side > 0.0 { turns += 1 }
    if to.y <= point.y < from.y and side < 0.0 { turns -= 1 }
  }

  turns
}

// Says that none of these layers looks as if it's in front of another.
pub fn no_covers(layers: Int) -> List<List<Bool>> {
  List.filled(layers, List.filled(layers, false))
}
