// Draws the cloth, one whole layer after another.
import ./drape { Drape }
import ./fabric { Palette, Pattern }
import ./inking
import ./lighting { LightAngle }
import ./motifs { Repeat }
import ./plan { Layer }
import ./point { Point }
import ./pose { Pose }
import ./shading
import ./shapes { Shape, fill }

// A drape with its print and its light worked out, ready to be drawn in any pose.
pub type Drapery {
  pub readonly drape: Drape,
  pub readonly pattern: Pattern,
  pub readonly palette: Palette,
  light: LightAngle,
  shades: List<F64>,
  // The dots or the bands on each layer, from back to front.
  motifs: List<List<List<Point>>>,
  // The creased threads of each layer, in the same order.
  creases: List<List<Int>>,
}

pub fn Drapery.new(
  take drape: Drape,
  pattern: Pattern,
  palette: Palette,
  light: LightAngle,
) -> Drapery {
  repeat = Repeat(drape.cloth, drape.stripe_count)
  motifs = drape.layers.map(layer => match pattern {
    :stripes => List<List<Point>>()
    :dots => repeat.dots_on(layer.strip)
    :checks => repeat.bands_on(layer.strip)
  })

  shades = lighting.shades(drape, light)
  hollows = lighting.hollows(drape)
  creases = drape.layers.map(layer => inking.creases_in(layer.strip, hollows))
  Drapery { drape, pattern, palette, light, shades, motifs, creases }
}

pub fn Drapery.draw(self, pose: Pose) -> List<Shape> {
  var drawn = List<Shape>()
  for i, layer in @drape.layers {
    run = @drape.cloth.runs[layer.number]
    drawn.append(shading.cast_shadow(run, @light, @palette.shade, pose))
    drawn.push(fill(pose.outline(layer.strip), @palette.ground))
    drawn.append(@print(layer, @motifs[i], pose))
    drawn.append(shading.light_and_shade(layer.strip, @shades, @palette.shade, pose))
    drawn.append(inking.lines_of(@drape, layer, pose))
    for thread in @creases[i] { drawn.push(inking.crease(thread, pose)) }
  }

  drawn.retain(shape => not shape.paths.is_empty())
  drawn
}

pub fn Drapery.shadow_on_wall(self, pose: Pose) -> List<Shape> {
  shading.wall_shadow(@drape.cloth.runs, @light, pose)
}

fn Drapery.print(self, layer: Layer, motifs: [List<Point>], pose: Pose) -> List<Shape> {
  color = @palette.print
  stripes = Shape { paths: layer.stripes.map(stripe => pose.outline(stripe)), color }
  marks = Shape { paths: motifs.map(motif => motif.map(spot => pose.place(spot))), color }
  match @pattern {
    :stripes => [stripes]
    :dots => [marks]
    :checks => [Shape { ..stripes, opacity: 0.6 }, Shape { ..marks, opacity: 0.6 }]
  }
}
