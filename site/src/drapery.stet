// Draws the cloth, one whole layer after another.
import ./drape { Drape }
import ./fabric { Palette, Pattern }
import ./inking
import ./laps { laps_in }
import ./lighting { LightAngle }
import ./motifs { Repeat, stay_on }
import ./patches { Patch, filled, patches_in }
import ./plan { Layer }
import ./point { Point }
import ./pose { Pose }
import ./shading
import ./shapes { Shape }
import ./weave { Strip }

// A drape with its print and its light worked out, ready to be drawn in any pose.
pub type Drapery {
  pub readonly drape: Drape,
  pub readonly pattern: Pattern,
  pub readonly palette: Palette,
  light: LightAngle,
  shades: List<F64>,
  // The dots or the bands on each layer, from back to front.
  motifs: List<List<List<Point>>>,
  // The creased threads of each layer, in the same order.
  creases: List<List<Int>>,
}
  claim @motifs.size == @drape.layers.size
  // So no dot or band is painted at another layer's depth.
  claim every i, layer in @drape.layers { stay_on(@motifs[i], layer.strip) }

pub fn Drapery.new(
  take drape: Drape,
  pattern: Pattern,
  palette: Palette,
  light: LightAngle,
) -> Drapery {
  repeat = Repeat(drape.cloth, drape.stripe_count)
  motifs = drape.layers.map(layer => match pattern {
    :stripes => List<List<Point>>()
    :dots => repeat.dots_on(layer.strip)
    :checks => repeat.bands_on(layer.strip)
  })

  shades = lighting.shades(drape, light)
  hollows = lighting.hollows(drape)
  creases = drape.layers.map(layer => inking.creases_in(layer.strip, hollows))
  Drapery { drape, pattern, palette, light, shades, motifs, creases }
}

// What a layer has to show: its whole ground, with nothing showing through, and then its print.
spec fn Drapery.patches_of(self, i: Int, pose: Pose) -> [Patch] {
  layer = @drape.layers.get(i) else return []
  filled([pose.outline(layer.strip)] + @laps(layer, [layer.strip], pose), @palette.ground, 1.0)
    + @printed_patches(layer, @motifs[i], pose)
}

spec fn Drapery.printed_patches(self, layer: Layer, motifs: [List<Point>], pose: Pose) -> [Patch] {
  stripes = layer.stripes.map(stripe => pose.outline(stripe)) + @laps(layer, layer.stripes, pose)
  marks = motifs.map(motif => motif.map(spot => pose.place(spot)))
  match @pattern {
    :stripes => filled(stripes, @palette.print, 1.0)
    :dots => filled(marks, @palette.print, 1.0)
    :checks => filled(stripes, @palette.print, 0.6) + filled(marks, @palette.print, 0.6)
  }
}

// Whether the shapes paint each layer of the plan, in its order, and add only washes and ink.
pub spec fn Drapery.is_shown_by(self, shapes: [Shape], pose: Pose) -> Bool {
  identical(
    patches_in(shapes),
    range_list(0, @drape.layers.size).flat_map(i => @patches_of(i, pose)),
  )
}

pub fn Drapery.draw(self, pose: Pose) -> List<Shape> {
  claim @is_shown_by(result, pose)

  var drawn = List<Shape>()
  for i in 0..@drape.layers.size {
    invariant identical(patches_in(drawn), range_list(0, i).flat_map(n => @patches_of(n, pose)))

    drawn.append(@draw_layer(i, pose))
  }

  proof patches.empty_shapes_add_no_patch(drawn)
  drawn.retain(shape => not shape.paths.is_empty())
  drawn
}

fn Drapery.draw_layer(self, i: Int, pose: Pose) -> List<Shape> {
  claim identical(patches_in(result), @patches_of(i, pose))

  layer = @drape.layers[i]
  shadows = shading.cast_shadow(@drape.cloth.runs[layer.number], @light, @palette.shade, pose)
  ground = [pose.outline(layer.strip)] + @laps(layer, [layer.strip], pose)
  fabric = [Shape { paths: ground, color: @palette.ground }] + @print(layer, @motifs[i], pose)
  finish = shading.light_and_shade(layer.strip, @shades, @palette.shade, pose)
    + inking.lines_of(@drape, layer, pose)
    + @creases[i].map(thread => inking.crease(thread, pose))

  proof patches.washes_and_ink_add_no_patch(shadows)
  proof patches.washes_and_ink_add_no_patch(finish)
  shadows + fabric + finish
}

fn Drapery.laps(self, layer: Layer, strips: [Strip], pose: Pose) -> List<List<Point>> {
  is_doubled_back = @drape.cloth.runs[layer.number].is_doubled_back
  laps = strips.flat_map(strip => laps_in(strip, is_doubled_back, pose))
  laps.map(lap => lap.map(knot => pose.knot(knot.thread, knot.row)))
}

pub fn Drapery.shadow_on_wall(self, pose: Pose) -> List<Shape> {
  shading.wall_shadow(@drape.cloth.runs, @light, pose)
}

fn Drapery.print(self, layer: Layer, motifs: [List<Point>], pose: Pose) -> List<Shape> {
  claim identical(patches_in(result), @printed_patches(layer, motifs, pose))

  color = @palette.print
  outlines = layer.stripes.map(stripe => pose.outline(stripe))
  stripes = Shape { paths: outlines + @laps(layer, layer.stripes, pose), color }
  marks = Shape { paths: motifs.map(motif => motif.map(spot => pose.place(spot))), color }
  match @pattern {
    :stripes => [stripes]
    :dots => [marks]
    :checks => [Shape { ..stripes, opacity: 0.6 }, Shape { ..marks, opacity: 0.6 }]
  }
}
