// The words for claims about what gets painted. None of this is built into the page.
import ./point { Point }
import ./shapes { Shape, ink }

// One path of a shape. It's filled in full, unless the shape uses a pen or is kept to the cloth.
pub spec data Patch { outline: [Point], color: Str, opacity: F64, is_filled: Bool }

// Whether a shape is a wash that's too thin to hide anything, or is in the color of the ink.
pub spec fn is_wash_or_ink(shape: Shape) -> Bool { shape.opacity <= 0.06 or shape.color == ink }

pub spec fn filled(outlines: [List<Point>], color: Str, opacity: F64) -> [Patch] {
  outlines.map(outline => Patch { outline, color, opacity, is_filled: true })
}

spec fn patches_of(shape: Shape) -> [Patch] {
  if is_wash_or_ink(shape) { return [] }
  is_filled = shape.brush is :fill and not shape.is_only_on_cloth
  shape.paths.map(outline => Patch {
    outline,
    color: shape.color,
    opacity: shape.opacity,
    is_filled,
  })
}

// All that some shapes paint, in order, apart from washes and ink.
pub spec fn patches_in(shapes: [Shape]) -> [Patch] { shapes.flat_map(shape => patches_of(shape)) }

pub proof fn washes_and_ink_add_no_patch(shapes: [Shape]) {
  require every shape in shapes { is_wash_or_ink(shape) }
  claim patches_in(shapes).is_empty()
}

pub proof fn empty_shapes_add_no_patch(shapes: [Shape]) {
  claim identical(
    patches_in(shapes.filter(shape => not shape.paths.is_empty())),
    patches_in(shapes),
  )
}
