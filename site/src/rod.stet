// The rod that the rail is drawn as, and the rings that the cloth hangs from.
import ./line
import ./point { Point, at }
import ./shapes { Shape, fill, ink, oval, stroke }

const brass = "#e3b65a"
const gleam = "#fff3cf"

// From the cloth's top edge up to the middle of the rod.
const lift = at(0.0, -17.0)

pub fn rod(rail: [Point]) -> List<Shape> {
  last = rail.size - 1
  ends = [
    rail[0] + (rail[0] - rail[1]).direction() * 26.0,
    rail[last] + (rail[last] - rail[last - 1]).direction() * 26.0,
  ]
  path = ([ends[0]] + rail + [ends[1]]).map(point => point + lift)
  var drawn: List<Shape> = [
    stroke(path, ink, 11.0),
    stroke(path, brass, 6.6),
    stroke(path.map(point => point + at(0.0, -1.2)), gleam, 1.5),
  ]
  for end in ends {
    knob = oval(end + lift, 10.0, 10.0)
    drawn.append([
      fill(knob, brass),
      stroke(knob, ink, 2.2),
      fill(oval(end + lift - at(3.0, 3.0), 3.0, 3.0), gleam),
    ])
  }

  drawn
}

pub fn rings(top_edge: [Point]) -> List<Shape> {
  gaps = (line.length(top_edge) / 46.0).round().to_int_clamped(1, 40)
  paths = List.filled_by(gaps + 1, i => {
    hook = line.point_along(top_edge, (F64(i) + 0.15) / (F64(gaps) + 0.3))

    // The part of the ring that's behind the rod and the cloth is left out.
    line.curve_through(
      [at(-5.0, -23.0), at(-1.0, -29.0), at(4.5, -20.0), at(4.5, -2.0), at(0.0, 8.0)].map(
        it => it + hook
      )
    )
  })

  [Shape { paths, color: ink, brush: :pen(5.6) }, Shape { paths, color: gleam, brush: :pen(2.2) }]
}
