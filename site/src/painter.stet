// Paints shapes on a canvas.
import browser
import ./shapes { Shape, picture_height, picture_width }

pub fn paint(canvas: HTMLCanvasElement, shapes: [Shape]) {
  pen = canvas.get_context("2d") else return
  scale = F64(canvas.width) / picture_width
  pen.set_transform(scale, 0, 0, scale, 0, 0)
  pen.clear_rect(0, 0, picture_width, picture_height)
  pen.line_cap = :round
  pen.line_join = :round
  for shape in shapes { paint_shape(pen, shape) }
}

fn paint_shape(pen: CanvasRenderingContext2D, shape: Shape) {
  pen.begin_path()
  for path in shape.paths {
    pen.move_to(path[0].x, path[0].y)
    for point in path[1..] { pen.line_to(point.x, point.y) }
  }

  pen.global_composite_operation = if shape.is_only_on_cloth { :source_atop } else { :source_over }
  pen.global_alpha = shape.opacity
  match shape.brush {
    :fill => {
      pen.fill_style = shape.color
      pen.fill()
    }
    :pen(width) => {
      pen.stroke_style = shape.color
      pen.line_width = width
      pen.stroke()
    }
  }
}
