// Paints shapes on a canvas.
import browser
import ./fabric { Opacity, alpha_of, full_opacity }
import ./point { Point, at }
import ./shapes { Area, Crop, Picture, Shape, ink }

pub fn paint(canvas: HTMLCanvasElement, picture: Picture, crop: Crop, panel: ImageBitmap?) {
  Crop { corner, scale, width, height } = crop
  if canvas.width != width or canvas.height != height {
    canvas.width = width
    canvas.height = height
  }

  pen = canvas.get_context("2d") else return
  pen.reset_transform()
  pen.clear_rect(0, 0, width, height)
  pen.set_transform(scale, 0, 0, scale, -corner.x * scale, -corner.y * scale)
  pen.line_cap = :round
  pen.line_join = :round
  paint_parts(pen, picture, crop, panel)
}

fn paint_parts(pen: CanvasRenderingContext2D, picture: Picture, crop: Crop, panel: ImageBitmap?) {
  // All of the cloth's shapes are painted, in their order, and none is slipped behind another.
  claim paint_shape.calls.size >= picture.cloth.size
  claim before paint_shape(_, shape, blend) {
    if picture.cloth.get(paint_shape.calls.size) is some(next) {
      identical(shape, next) and (next.is_only_on_cloth or blend == :source_over)
    }
  }

  // Then each cutout is rubbed out of it, before there's anything else to rub out.
  claim paint_shape.calls.size >= picture.cloth.size + picture.cutouts.size
  claim before paint_shape(_, shape, blend) {
    if picture.cutouts.get(paint_shape.calls.size - picture.cloth.size) is some(next) {
      identical(shape, next) and blend == :destination_out
    }
  }

  claim before slip_behind(_, _, _, _) {
    paint_shape.calls.size == picture.cloth.size + picture.cutouts.size
  }

  // What's left is faded once, unless it's solid. Nothing else is on the canvas by then.
  claim fade.calls.size == (if picture.cloth_opacity == 100 { 0 } else { 1 })
  claim before fade(_, opacity, _) {
    opacity == picture.cloth_opacity
      and paint_shape.calls.size == picture.cloth.size + picture.cutouts.size
      and slip_behind never called
  }

  // The cloth goes on while the canvas is clear, so that its shadows can be kept to where there's
  // paint already, and so that it fades alone. The backdrop is slipped in behind it afterward.
  for shape in picture.cloth {
    paint_shape(pen, shape, if shape.is_only_on_cloth { :source_atop } else { :source_over })
  }

  for shape in picture.cutouts { paint_shape(pen, shape, :destination_out) }
  if picture.cloth_opacity < full_opacity { fade(pen, picture.cloth_opacity, crop) }
  if picture.panel is some(area) and panel is some(pixels) { slip_behind(pen, pixels, area, crop) }
  for shape in reverse picture.backdrop { paint_shape(pen, shape, :destination_over) }
  for shape in picture.hanging + picture.foreground + picture.pencil {
    paint_shape(pen, shape, :source_over)
  }
}

// Fades all that has been painted so far.
fn fade(pen: CanvasRenderingContext2D, opacity: Opacity, crop: Crop) {
  pen.save()
  pen.reset_transform()
  pen.global_composite_operation = :destination_out
  pen.global_alpha = 1.0 - alpha_of(opacity)
  pen.fill_style = ink
  pen.fill_rect(0, 0, crop.width, crop.height)
  pen.restore()
}

// The panel's corners go on whole pixels, so that at its own size it's copied and not resampled.
fn slip_behind(pen: CanvasRenderingContext2D, pixels: ImageBitmap, area: Area, crop: Crop) {
  (from, to) = (pixel_near(area.corner, crop), pixel_near(area.corner + area.size, crop))
  pen.save()
  pen.reset_transform()
  pen.global_composite_operation = :destination_over
  pen.global_alpha = 1.0

  // Otherwise a large panel's thin lines break up as it's shrunk.
  pen.image_smoothing_quality = :high
  pen.draw_image(pixels, from.x, from.y, to.x - from.x, to.y - from.y)
  pen.restore()
}

fn pixel_near(point: Point, crop: Crop) -> Point {
  exact = (point - crop.corner) * crop.scale
  at(exact.x.round(), exact.y.round())
}

fn paint_shape(pen: CanvasRenderingContext2D, shape: Shape, blend: GlobalCompositeOperation) {
  pen.begin_path()
  for path in shape.paths {
    pen.move_to(path[0].x, path[0].y)
    for point in path[1..] { pen.line_to(point.x, point.y) }
  }

  pen.global_composite_operation = blend
  pen.global_alpha = shape.opacity
  match shape.brush {
    :fill => {
      pen.fill_style = shape.color
      pen.fill()
    }
    :pen(width) => {
      pen.stroke_style = shape.color
      pen.line_width = width
      pen.stroke()
    }
  }
}
