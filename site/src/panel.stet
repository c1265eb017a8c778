// An artist's own panel, where it lies under the cloth, and the parts of it that are in front.
import json { Json }
import ./point { Point, at }
import ./shapes { Area, Crop, picture_height, picture_width }
import ./strokes { Stroke, points_of }

pub const longest_side = 5000
pub const least_zoom = 100
pub const most_zoom = 800
pub const most_outlines = 20

pub type Side = Int where 1 <= it <= longest_side
pub type Zoom = Int where least_zoom <= it <= most_zoom
type Share = F64 where 0.0 <= it <= 1.0

// The picture's center is this far across the panel and down it, so it's never off the panel.
pub data Place { zoom: Zoom = least_zoom, across: Share = 0.5, down: Share = 0.5 }
pub Place is Json

// It's kept as it was drawn in the picture, with the place that the panel had at the time.
pub data Outline { stroke: Stroke, place: Place }
pub Outline is Json

pub type Outlines = List<Outline> where it.size <= most_outlines

pub data Panel {
  // Names its pixels, which are too many to keep in the sketch. No two openings share an id.
  id: Text,
  // In its own pixels, once it's upright.
  width: Side,
  height: Side,
  place: Place = Place {},
  outlines: Outlines = [],
}

pub Panel is Json

// The part of the picture that it covers. At 100%, it's as large as fits.
pub fn Panel.area(self) -> Area { @area_at(@place) }

fn Panel.area_at(self, place: Place) -> Area {
  fit = min(picture_width / F64(@width), picture_height / F64(@height))
  size = at(F64(@width), F64(@height)) * (fit * F64(place.zoom) / 100.0)
  center = at(picture_width, picture_height) * 0.5
  Area { corner: center - at(place.across * size.x, place.down * size.y), size }
}

// The whole panel at its own size, wherever it lies.
pub fn Panel.crop(self) -> Crop {
  claim result.width == @width and result.height == @height

  Area { corner, size } = @area()
  Crop { corner, scale: F64(@width) / size.x, width: @width, height: @height }
}

// Where each outline is in the picture now. It ends where it began.
pub fn Panel.outline_paths(self) -> List<List<Point>> {
  claim result.size == @outlines.size

  @outlines.map(outline => {
    points = @carried(points_of(outline.stroke), outline.place)
    points + [points[0]]
  })
}

// Where some points are now, that were drawn on the panel when it had that place.
pub fn Panel.carried(self, points: [Point], place: Place) -> List<Point> {
  (then, now) = (@area_at(place), @area())
  growth = now.size.x / then.size.x
  points.map(point => now.corner + (point - then.corner) * growth)
}

pub fn Panel.zoomed(self, zoom: Zoom) -> Panel {
  // The same spot of the panel stays at the picture's center.
  claim identical(result, Panel { ..self, place: Place { ..@place, zoom } })

  Panel { ..self, place: Place { ..@place, zoom } }
}

// It's moved by this step, or by as much of it as keeps the picture's center on the panel.
pub fn Panel.dragged(self, step: Point) -> Panel {
  claim identical(result, Panel { ..self, place: result.place })
  claim result.place.zoom == @place.zoom

  size = @area().size
  across = (@place.across - step.x / size.x).clamp(0.0, 1.0)
  down = (@place.down - step.y / size.y).clamp(0.0, 1.0)
  Panel { ..self, place: Place { ..@place, across, down } }
}
