// The parts of a panel that are in front of the cloth, ready to be cut out of it.
import ./panel { Outline, Panel }
import ./point { Point }
import ./rims { rim_of }

// An outline, with its rim where it was drawn.
data Part { outline: Outline, rim: List<Point> }

// Rims aren't saved, and are too slow to find at every frame. So one of these is made when a
// panel's outlines change, and serves wherever that panel is then moved.
pub type InFront { parts: List<Part> }

pub fn InFront.new(outlines: [Outline]) -> InFront {
  InFront { parts: outlines.map(outline => Part { outline, rim: rim_of(outline.stroke) }) }
}

// Where each rim is in the picture now. The cloth is hidden inside them.
pub fn InFront.cutouts(self, panel: Panel) -> List<List<Point>> {
  require @parts.size == panel.outlines.size
  require every i, part in @parts { part.outline == panel.outlines[i] }
  claim result.size == panel.outlines.size

  @parts.map(part => panel.carried(part.rim, part.outline.place))
}
