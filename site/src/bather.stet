// The bather, who was having a nice shower.
//
// Here x is measured from the front of the nearer leg, away from the curtain. `alarm` goes from 0,
// with the curtain well clear, to 1, with it stuck to that leg.
import ./cartoon { blob, curve, inked, limb, moved, points }
import ./point { Point, at, ease, mix }
import ./shapes { Shape, fill, ink, oval, stroke }

const skin = "#e9a87c"
const blush = "#e2705f"
const towel = "#fffdf6"
const trim = "#3f86c6"
const cap = "#f58fb0"
const wood = "#c98a4b"

pub fn bather(leg: F64, heading: F64, alarm: F64) -> List<Shape> {
  drawn = brush_arm(alarm) + body() + wrapped_towel() + head(alarm) + near_arm(alarm)
  moved(drawn, point => {
    lean = 0.13 * alarm * max(600.0 - point.y, 0.0) * ease(point.y, 640.0, 380.0)
    at(leg + heading * (point.x - 18.0 + lean), point.y)
  })
}

fn flinching(calm: [(Int, Int)], alarmed: [(Int, Int)], alarm: F64) -> List<Point> {
  (from, to) = (points(calm), points(alarmed))
  List.filled_by(from.size, i => from[i].toward(to[i], alarm))
}

fn body() -> List<Shape> {
  far_leg = limb(points([(80, 500), (78, 590), (85, 628), (86, 688)]), [50.0, 30.0, 34.0, 17.0])
  far_foot = blob([(94, 684), (96, 703), (70, 705), (48, 703), (56, 693), (76, 684)])
  near_leg = limb(points([(40, 500), (12, 586), (13, 626), (10, 688)]), [54.0, 31.0, 35.0, 17.0])
  near_foot = blob([(18, 684), (20, 704), (-8, 706), (-32, 703), (-22, 693), (0, 684)])
  chest = blob([(60, 352), (98, 366), (104, 420), (60, 440), (16, 420), (22, 366)])
  neck = limb(points([(58, 325), (60, 360)]), [28.0, 32.0])
  knee = stroke(curve([(8, 578), (5, 586), (8, 594)]), ink, 1.6)
  inked(far_leg + [far_foot], skin) + inked(near_leg + neck + [near_foot, chest], skin) + [knee]
}

fn wrapped_towel() -> List<Shape> {
  near_side = curve([(14, 398), (2, 450), (4, 500), (0, 538)])
  hem = curve([(0, 538), (56, 550), (112, 540)])
  far_side = curve([(112, 540), (114, 490), (108, 440), (107, 396)])
  top = curve([(107, 396), (60, 404), (14, 398)])
  inked([near_side + hem + far_side + top], towel) + [
    stroke(curve([(5, 522), (56, 533), (110, 524)]), trim, 6.0),
    stroke(curve([(6, 510), (56, 521), (111, 512)]), trim, 2.5),
    stroke(curve([(40, 404), (66, 460), (80, 548)]), ink, 1.8),
  ]
}

fn near_arm(alarm: F64) -> List<Shape> {
  joints = flinching([(24, 376), (0, 430), (42, 420)], [(24, 376), (-18, 398), (-30, 346)], alarm)
  shoulder = fill(oval(at(33.0, 378.0), 15.0, 15.0), skin)
  inked(limb(joints, [26.0, 20.0, 15.0]) + hand(joints[1], joints[2], alarm), skin) + [shoulder]
}

// A fist that opens as the fingers `spread`.
fn hand(elbow: Point, wrist: Point, spread: F64) -> List<List<Point>> {
  reach = (wrist - elbow).direction()
  palm = wrist + reach * 5.0
  [oval(palm, 11.0, 11.0)] + [-1.2, -0.45, 0.15, 0.75].flat_map(aside => {
    tip = palm + (reach + reach.sideways() * aside).direction() * mix(10.0, 21.0, spread)
    limb([palm, tip], [7.0, 6.5])
  })
}

fn brush_arm(alarm: F64) -> List<Shape> {
  joints =
    flinching([(96, 376), (132, 400), (134, 352)], [(96, 376), (126, 356), (116, 304)], alarm)
  tip = joints[2] + at(mix(6.0, -4.0, alarm), -78.0)
  bristles = oval(tip + at(-10.0, 0.0), 9.0, 19.0)
  handle = limb([joints[2] + at(0.0, 18.0), tip], [7.0, 7.0]) + [oval(tip, 8.0, 21.0)]
  arm = limb(joints, [26.0, 20.0, 15.0]) + hand(joints[1], joints[2], 0.0)
  inked([bristles], towel) + inked(handle, wood) + inked(arm, skin)
}

fn head(alarm: F64) -> List<Shape> {
  face = [oval(at(54.0, 300.0), 38.0, 41.0), oval(at(16.0, 304.0), 9.0, 8.0)]
  cheek = fill(oval(at(64.0, 314.0), 9.0, 6.5), blush, opacity: 0.5)
  inked(face, skin)
    + [cheek]
    + (if alarm < 0.45 { humming() } else { aghast(alarm) })
    + shower_cap(alarm)
}

fn humming() -> List<Shape> {
  [
    curve([(24, 292), (29, 296), (35, 292)]),
    curve([(45, 292), (52, 297), (59, 292)]),
    curve([(30, 319), (40, 325), (51, 319)]),
  ].map(path => stroke(path, ink, 2.4))
}

fn aghast(alarm: F64) -> List<Shape> {
  var drawn: List<Shape> = [fill(oval(at(40.0, 323.0), 7.0, 10.0 * alarm), ink)]
  for eye in points([(29, 291), (50, 291)]) {
    drawn.append(inked([oval(eye, 7.0, 8.5)], "#ffffff"))
    drawn.push(fill(oval(eye + at(-2.5, 3.5), 2.8, 2.8), ink))
  }

  drawn
}

// It jumps when its wearer does.
fn shower_cap(alarm: F64) -> List<Shape> {
  crown = blob([(16, 268), (14, 244), (44, 226), (82, 232), (104, 262), (94, 288), (56, 268)])
  frill = curve([(15, 272), (56, 270), (94, 292)]).map(point => oval(point, 5.5, 6.0, sides: 10))
  spots = points([(30, 250), (52, 238), (62, 255), (82, 248), (90, 269)])
  drawn =
    inked([crown], cap) + spots.map(spot => fill(oval(spot, 4.0, 4.0), towel)) + inked(frill, towel)
  moved(drawn, point => point + at(2.0, -9.0) * alarm)
}

// The bather's cry, in letters of a few strokes each. It reads the same whichever way they face.
pub fn cry(leg: F64, heading: F64, alarm: F64) -> List<Shape> {
  size = ease(alarm, 0.55, 0.95)
  if size < 0.2 { return [] }
  paths = [
    points([(-32, -20), (-52, -20), (-52, 20), (-32, 20)]),
    points([(-52, 0), (-37, 0)]),
    points([(0, -20), (-19, -20), (-19, 20), (0, 20)]),
    points([(-19, 0), (-5, 0)]),
    points([(14, -20), (14, 20)]),
    points([(35, -20), (16, 0), (36, 20)]),
    points([(53, -24), (51, 5)]),
    points([(50, 19), (50, 20)]),
  ]
  letters = [
    Shape { paths, color: ink, brush: :pen(14.0 * size) },
    Shape { paths, color: "#ffd447", brush: :pen(8.0 * size) },
  ]
  middle = at(leg - heading * 50.0, 212.0)
  moved(letters, point => middle + at(point.x + 0.08 * point.y, point.y - 0.2 * point.x) * size)
}
