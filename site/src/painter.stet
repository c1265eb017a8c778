// Paints shapes on a canvas.
import browser
import ./shapes { Area, Picture, Shape, picture_height, picture_width }

pub fn paint(canvas: HTMLCanvasElement, picture: Picture, width: Int, panel: ImageBitmap?) {
  height = (F64(width) * picture_height / picture_width).floor().to_int_clamped()
  if canvas.width != width or canvas.height != height {
    canvas.width = width
    canvas.height = height
  }

  pen = canvas.get_context("2d") else return
  scale = F64(canvas.width) / picture_width
  pen.set_transform(scale, 0, 0, scale, 0, 0)
  pen.clear_rect(0, 0, picture_width, picture_height)
  pen.line_cap = :round
  pen.line_join = :round
  paint_parts(pen, picture, panel)
}

fn paint_parts(pen: CanvasRenderingContext2D, picture: Picture, panel: ImageBitmap?) {
  // All of the cloth's shapes are painted, in their order, and none is slipped behind another.
  claim paint_shape.calls.size >= picture.cloth.size
  claim before paint_shape(_, shape, blend) {
    if picture.cloth.get(paint_shape.calls.size) is some(next) {
      identical(shape, next) and (next.is_only_on_cloth or blend == :source_over)
    }
  }

  // Then each cutout is rubbed out of it, before there's anything else to rub out.
  claim paint_shape.calls.size >= picture.cloth.size + picture.cutouts.size
  claim before paint_shape(_, shape, blend) {
    if picture.cutouts.get(paint_shape.calls.size - picture.cloth.size) is some(next) {
      identical(shape, next) and blend == :destination_out
    }
  }

  claim before slip_behind(_, _, _) {
    paint_shape.calls.size == picture.cloth.size + picture.cutouts.size
  }

  // The cloth goes on while the canvas is clear, so that its shadows can be kept to where there's
  // paint already. The backdrop is slipped in behind it afterward.
  for shape in picture.cloth {
    paint_shape(pen, shape, if shape.is_only_on_cloth { :source_atop } else { :source_over })
  }

  for shape in picture.cutouts { paint_shape(pen, shape, :destination_out) }
  if picture.panel is some(area) and panel is some(pixels) { slip_behind(pen, pixels, area) }
  for shape in reverse picture.backdrop { paint_shape(pen, shape, :destination_over) }
  for shape in picture.hanging + picture.foreground + picture.pencil {
    paint_shape(pen, shape, :source_over)
  }
}

fn slip_behind(pen: CanvasRenderingContext2D, pixels: ImageBitmap, area: Area) {
  pen.global_composite_operation = :destination_over
  pen.global_alpha = 1.0

  // Otherwise a large panel's thin lines break up as it's shrunk.
  pen.image_smoothing_quality = :high
  pen.draw_image(pixels, area.corner.x, area.corner.y, area.size.x, area.size.y)
}

fn paint_shape(pen: CanvasRenderingContext2D, shape: Shape, blend: GlobalCompositeOperation) {
  pen.begin_path()
  for path in shape.paths {
    pen.move_to(path[0].x, path[0].y)
    for point in path[1..] { pen.line_to(point.x, point.y) }
  }

  pen.global_composite_operation = blend
  pen.global_alpha = shape.opacity
  match shape.brush {
    :fill => {
      pen.fill_style = shape.color
      pen.fill()
    }
    :pen(width) => {
      pen.stroke_style = shape.color
      pen.line_width = width
      pen.stroke()
    }
  }
}
