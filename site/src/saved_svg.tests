// Reads back an SVG that the page has saved.
import ./helpers { winding }
import ./point { Point, at }

pub data SavedSvg { text: Text }

// The outer edge of each layer, from the paths that keep the shadows on the cloth.
pub fn SavedSvg.layer_edges(self) -> List<List<Point>> {
  edges = paths_in(between(@text, "<clipPath", "</clipPath>"))
  expect not edges.is_empty()
  edges
}

// The paths of each shape that has this color, from back to front.
pub fn SavedSvg.shapes_in(self, color: Str) -> List<List<List<Point>>> {
  elements_in(@text).filter(it => it.contains(color)).map(it => paths_of(it))
}

// The opacity of the group that fades the cloth, if there is one.
pub fn SavedSvg.opacity(self) -> F64? {
  (try @text.cut_text(`<g opacity="`).1).cut('"').0.to_float()
}

// Whether a file that covers a panel has cloth at each of these spots of its own.
pub fn SavedSvg.has_cloth_at(self, spots: [(Int, Int)]) -> List<Bool> {
  scale = numbers_in(between(@text, "scale(", ")"))[0]
  shift = numbers_in(between(@text, "translate(", ")"))
  (layers, cutouts) = (@layer_edges(), paths_in(between(@text, "<mask", "</mask>")))
  spots.map(((x, y)) => {
    spot = at(F64(x) / scale - shift[0], F64(y) / scale - shift[1])
    layers.any(it => winding(it, spot) != 0) and cutouts.all(it => winding(it, spot) == 0)
  })
}

fn paths_in(text: Str) -> List<List<Point>> { elements_in(text).flat_map(it => paths_of(it)) }

// The attributes of each <path>.
fn elements_in(text: Str) -> List<Text> {
  text.split_text("<path").list()[1..].map(it => Text(it.cut('>').0))
}

fn paths_of(element: Str) -> List<List<Point>> {
  between(element, `d="M`, `"`)
    .split('M')
    .list()
    .map(it => numbers_in(it).chunks(2).map(xy => at(xy[0], xy[1])))
}

fn numbers_in(text: Str) -> List<F64> {
  text.replace(",", " ").words().list().map(it => it.to_float() else panic("{it} is no number"))
}

fn between(text: Str, start: Str, end: Str) -> Text {
  (text.cut_text(start).1 else panic("it has no {start}")).cut_text(end).0
}
