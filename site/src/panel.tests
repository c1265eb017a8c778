import ./helpers { tall_panel }
import ./strokes { Spot }

fn covers(panel: Panel, corner: Point, size: Point) -> Bool {
  area = panel.area()
  area.corner.distance_to(corner) < 1e-6 and area.size.distance_to(size) < 1e-6
}

test "a panel lies whole, centered and as large as fits" {
  expect covers(tall_panel, at(250.0, 0.0), at(500.0, 750.0))
  expect covers(Panel { ..tall_panel, width: 5000, height: 5000 }, at(125.0, 0.0), at(750.0, 750.0))
  expect covers(Panel { ..tall_panel, width: 40, height: 10 }, at(0.0, 250.0), at(1000.0, 250.0))
}

test "a zoom is about the picture's center, wherever the panel has been dragged" {
  expect covers(tall_panel.zoomed(200), at(0.0, -375.0), at(1000.0, 1500.0))
  expect covers(
    tall_panel.dragged(at(100.0, 0.0)).zoomed(200),
    at(200.0, -375.0),
    at(1000.0, 1500.0),
  )
}

test "a drag stops where the picture's center would leave the panel" {
  expect covers(tall_panel.dragged(at(900.0, 30.0)), at(500.0, 30.0), at(500.0, 750.0))
  expect covers(tall_panel.dragged(at(-900.0, -900.0)), at(0.0, -375.0), at(500.0, 750.0))
}

test "any panel follows a drag as far as the picture's center stays on it" (
  width: Side,
  height: Side,
  drags: [(Zoom, i16, i16)],
) {
  var panel = Panel { ..tall_panel, width, height }
  for (zoom, x, y) in drags {
    Area { corner, size } = panel.zoomed(zoom).area()
    step = at(F64(x), F64(y)) * 0.1
    panel = panel.zoomed(zoom).dragged(step)
    left = (corner.x + step.x).clamp(500.0 - size.x, 500.0)
    top = (corner.y + step.y).clamp(375.0 - size.y, 375.0)
    expect covers(panel, at(left, top), size)
  }
}

fn shares_of(panel: Panel, point: Point) -> Point {
  Area { corner, size } = panel.area()
  at((point.x - corner.x) / size.x, (point.y - corner.y) / size.y)
}

test "an outline is closed, and stays on the spots of the panel that it was drawn on" (
  width: Side,
  height: Side,
  stroke: Stroke,
  then: Place,
  now: Place,
) {
  outlines: Outlines = [Outline { stroke, place: then }]
  drawn_on = Panel { ..tall_panel, width, height, place: then, outlines }
  moved = Panel { ..drawn_on, place: now }
  [path] = moved.outline_paths() else panic("it has one outline")
  expect path.size == stroke.size + 1 and path.first() == path.last()
  for i, spot in stroke {
    expect shares_of(moved, path[i]).distance_to(shares_of(drawn_on, spot.point())) < 1e-9
  }
}
