// Writes the cloth as an SVG file, with nothing behind it, for an artist to place in their own
// work.
import markup
import ./drapery { Drapery }
import ./fabric { Opacity, alpha_of, full_opacity }
import ./panel { Panel, rims_of }
import ./point { Point }
import ./pose { Pose }
import ./shapes { Crop, Shape, fill, picture_height, picture_width }

pub fn of_cloth(drapery: Drapery, pose: Pose, opacity: Opacity, panel: Panel?) -> Text {
  claim document.calls.size == 1
  claim before document(shapes, _, faded_to, given) {
    drapery.is_shown_by(shapes, pose) and faded_to == opacity and identical(given, panel)
  }

  outlines = drapery.drape.layers.map(layer => pose.outline(layer.strip))
  document(drapery.draw(pose), outlines, opacity: opacity, panel: panel)
}

// `outlines` has each layer's, and together they keep the shadows on the cloth.
fn document(
  shapes: [Shape],
  outlines: [List<Point>],
  opacity: Opacity = full_opacity,
  panel: Panel? = none,
) -> Text {
  clips = outlines.map(outline => clip(outline))
  elements = faded(shapes.map(shape => element(shape)), opacity)
  if panel is some(under) { return laid_on(under, clips, elements).text() }

  file: Html = """
    <svg xmlns="http://www.w3.org/2000/svg" viewBox="0 0 {picture_width} {picture_height}" stroke-linecap="round" stroke-linejoin="round">
    <clipPath id="cloth">{clips}</clipPath>
    {elements}</svg>
    """
  file.text()
}

// The file is the panel's size. Its mask hides what's off the panel, or inside an outline.
fn laid_on(panel: Panel, clips: [Html], elements: [Html]) -> Html {
  Crop { corner, scale, width, height } = panel.crop()
  size = panel.area().size
  cutouts = panel.cutouts(rims_of(panel.outlines)).map(path => element(fill(path, "#000000")))
  """
    <svg xmlns="http://www.w3.org/2000/svg" width="{width}" height="{height}" viewBox="0 0 {width} {height}" stroke-linecap="round" stroke-linejoin="round">
    <clipPath id="cloth">{clips}</clipPath>
    <mask id="shown" maskUnits="userSpaceOnUse" x="{corner.x}" y="{corner.y}" width="{size.x}" height="{size.y}">
    <rect x="{corner.x}" y="{corner.y}" width="{size.x}" height="{size.y}" fill="#ffffff"/>
    {cutouts}</mask>
    <g transform="scale({scale}) translate({-corner.x} {-corner.y})"><g mask="url(#shown)">
    {elements}</g></g></svg>
    """
}

// A group fades as a whole, so one layer still hides another. Solid cloth needs none.
fn faded(take elements: List<Html>, opacity: Opacity) -> List<Html> {
  if opacity == full_opacity { return elements }
  group: Html = """
    <g opacity="{alpha_of(opacity)}">
    {elements}</g>
    """
  [group]
}

fn clip(outline: [Point]) -> Html { "<path d=\"{path_data(outline)}\"/>" }

fn element(shape: Shape) -> Html {
  path = shape.paths.map(points => path_data(points)).join(" ")
  match shape.brush {
    :pen(width) => """
      <path d="{path}" opacity="{shape.opacity}" fill="none" stroke="{shape.color}" stroke-width="{width}"/>

      """
    :fill if shape.is_only_on_cloth => """
      <path d="{path}" opacity="{shape.opacity}" fill="{shape.color}" clip-path="url(#cloth)"/>

      """
    :fill => """
      <path d="{path}" opacity="{shape.opacity}" fill="{shape.color}"/>

      """
  }
}

fn path_data(points: [Point]) -> Text {
  "M" + points.map(point => "{point.x.to_fixed(1)},{point.y.to_fixed(1)}").join(" ")
}
