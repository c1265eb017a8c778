// Writes the cloth as an SVG file, with nothing behind it, for an artist to place in their own
// work.
import markup
import ./drapery { Drapery }
import ./point { Point }
import ./pose { Pose }
import ./shapes { Shape, picture_height, picture_width }

pub fn of_cloth(drapery: Drapery, pose: Pose) -> Text {
  claim document.calls.size == 1
  claim before document(shapes, _) { drapery.is_shown_by(shapes, pose) }

  document(drapery.draw(pose), drapery.drape.layers.map(layer => pose.outline(layer.strip)))
}

// `outlines` has each layer's, and together they keep the shadows on the cloth.
fn document(shapes: [Shape], outlines: [List<Point>]) -> Text {
  clips = outlines.map(outline => clip(outline))
  elements = shapes.map(shape => element(shape))
  file: Html = """
    <svg xmlns="http://www.w3.org/2000/svg" viewBox="0 0 {picture_width} {picture_height}" stroke-linecap="round" stroke-linejoin="round">
    <clipPath id="cloth">{clips}</clipPath>
    {elements}</svg>
    """
  file.text()
}

fn clip(outline: [Point]) -> Html { "<path d=\"{path_data(outline)}\"/>" }

fn element(shape: Shape) -> Html {
  path = shape.paths.map(points => path_data(points)).join(" ")
  match shape.brush {
    :pen(width) => """
      <path d="{path}" opacity="{shape.opacity}" fill="none" stroke="{shape.color}" stroke-width="{width}"/>

      """
    :fill if shape.is_only_on_cloth => """
      <path d="{path}" opacity="{shape.opacity}" fill="{shape.color}" clip-path="url(#cloth)"/>

      """
    :fill => """
      <path d="{path}" opacity="{shape.opacity}" fill="{shape.color}"/>

      """
  }
}

fn path_data(points: [Point]) -> Text {
  "M" + points.map(point => "{point.x.to_fixed(1)},{point.y.to_fixed(1)}").join(" ")
}
