// Writes the cloth as an SVG file, with nothing behind it, for an artist to place in their own
// work.
import markup
import ./drapery { Drapery }
import ./fabric { Opacity, alpha_of, full_opacity }
import ./in_front { InFront }
import ./panel { Panel }
import ./point { Point }
import ./pose { Pose }
import ./shapes { Crop, Shape, fill, pixels_across, pixels_down }

pub fn of_cloth(
  drapery: Drapery,
  pose: Pose,
  opacity: Opacity,
  panel: Panel?,
  in_front: InFront,
) -> Text {
  claim document.calls.size == 1
  claim before document(shapes, _, faded_to, given, cut_out) {
    drapery.is_shown_by(shapes, pose)
      and faded_to == opacity
      and identical(given, panel)
      and identical(cut_out, in_front)
  }

  layer_edges = drapery.drape.layers.map(layer => pose.outline(layer.strip))
  document(drapery.draw(pose), layer_edges, opacity: opacity, panel: panel, in_front: in_front)
}

// The layers' edges keep the shadows on the cloth. A file that covers a panel has the panel's size,
// and any other has only the picture's proportions.
fn document(
  shapes: [Shape],
  layer_edges: [List<Point>],
  opacity: Opacity = full_opacity,
  panel: Panel? = none,
  in_front: InFront = InFront([]),
) -> Text {
  clips = layer_edges.map(edge => clip(edge))
  var elements = faded(shapes.map(shape => element(shape)), opacity)
  if panel is some(under) { elements = [laid_on(under, in_front, elements)] }

  crop = panel?.crop()
  (width, height) = (crop?.width, crop?.height)
  file: Html = """
    <svg xmlns="http://www.w3.org/2000/svg" width="{width}" height="{height}" viewBox="0 0 {width else pixels_across} {height else pixels_down}" stroke-linecap="round" stroke-linejoin="round">
    <clipPath id="cloth">{clips}</clipPath>
    {elements}</svg>
    """
  file.text()
}

// Moves the cloth into the panel's own pixels. A mask hides what's off the panel, or in an outline.
fn laid_on(panel: Panel, in_front: InFront, elements: [Html]) -> Html {
  Crop { corner, scale, .. } = panel.crop()
  size = panel.area().size
  cutouts = in_front.cutouts(panel).map(path => element(fill(path, "#000000")))
  """
    <mask id="shown" maskUnits="userSpaceOnUse" x="{corner.x}" y="{corner.y}" width="{size.x}" height="{size.y}">
    <rect x="{corner.x}" y="{corner.y}" width="{size.x}" height="{size.y}" fill="#ffffff"/>
    {cutouts}</mask>
    <g transform="scale({scale}) translate({-corner.x} {-corner.y})"><g mask="url(#shown)">
    {elements}</g></g>
    """
}

// A group fades as a whole, so one layer still hides another. Solid cloth needs none.
fn faded(take elements: List<Html>, opacity: Opacity) -> List<Html> {
  if opacity == full_opacity { return elements }
  group: Html = """
    <g opacity="{alpha_of(opacity)}">
    {elements}</g>
    """
  [group]
}

fn clip(edge: [Point]) -> Html { "<path d=\"{path_data(edge)}\"/>" }

fn element(shape: Shape) -> Html {
  path = shape.paths.map(points => path_data(points)).join(" ")
  match shape.brush {
    :pen(width) => """
      <path d="{path}" opacity="{shape.opacity}" fill="none" stroke="{shape.color}" stroke-width="{width}"/>

      """
    :fill if shape.is_only_on_cloth => """
      <path d="{path}" opacity="{shape.opacity}" fill="{shape.color}" clip-path="url(#cloth)"/>

      """
    :fill => """
      <path d="{path}" opacity="{shape.opacity}" fill="{shape.color}"/>

      """
  }
}

fn path_data(points: [Point]) -> Text {
  "M" + points.map(point => "{point.x.to_fixed(1)},{point.y.to_fixed(1)}").join(" ")
}
