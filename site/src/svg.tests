import ./helpers { tall_panel }
import ./point { at }
import ./shapes { stroke }

test "a fill, a line and a shadow each become one path" {
  path: List<Point> = [at(1.0, 2.0), at(3.26, 4.0)]
  shadow = Shape { ..fill(path, "#111111", opacity: 0.5), is_only_on_cloth: true }
  lines = document([fill(path, "#ff0000"), stroke(path, "#00ff00", 2.5), shadow], [path]).lines()
  expect lines[1..] == [
    `<clipPath id="cloth"><path d="M1.0,2.0 3.3,4.0"/></clipPath>`,
    `<path d="M1.0,2.0 3.3,4.0" opacity="1" fill="#ff0000"/>`,
    `<path d="M1.0,2.0 3.3,4.0" opacity="1" fill="none" stroke="#00ff00" stroke-width="2.5"/>`,
    `<path d="M1.0,2.0 3.3,4.0" opacity="0.5" fill="#111111" clip-path="url(#cloth)"/>`,
    `</svg>`,
  ]
}

test "faded shapes are written as they were, in one group" {
  path: List<Point> = [at(1.0, 2.0), at(3.0, 4.0)]
  shapes = [fill(path, "#ff0000"), fill(path, "#111111", opacity: 0.5)]
  expect document(shapes, [], opacity: 35).lines()[2..] == [
    `<g opacity="0.35">`,
    `<path d="M1.0,2.0 3.0,4.0" opacity="1" fill="#ff0000"/>`,
    `<path d="M1.0,2.0 3.0,4.0" opacity="0.5" fill="#111111"/>`,
    `</g></svg>`,
  ]
}

test "every path of a shape is written" (count: u8) {
  paths = List.filled_by(Int(count) + 1, i => List.filled(2, at(F64(i), 0.0)))
  text = document([Shape { paths, color: "#ff0000" }], [])
  for i in 0..paths.size { expect text.contains("M{i}.0,0.0 {i}.0,0.0") }
}

test "a file has a size of its own only on a panel" {
  start = `<svg xmlns="http://www.w3.org/2000/svg" `
  end = ` stroke-linecap="round" stroke-linejoin="round">`
  expect document([], []).lines()[0] == start + `viewBox="0 0 1000 750"` + end
  expect document([], [], panel: tall_panel).lines()[0]
    == start + `width="1000" height="1500" viewBox="0 0 1000 1500"` + end
}
