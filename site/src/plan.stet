// The plan for painting the cloth: its layers from back to front, each with its share of the
// stripes. A plan is made from the hem alone, and is never told how the cloth is moving.
import ./layers { Side, back_to_front, parts_on }
import ./runs { Run, covers_the_cloth }
import ./stripes { StripeCount, stripes }
import ./weave { Strip, Thread }

pub data Layer {
  // Its place along the hem. Layers n and n + 1 meet at turn n.
  number: Int,
  strip: Strip,
  stripes: List<Strip>,
}

spec fn is_striped(strips: [Strip], thread: Int) -> Bool {
  any strip in strips { strip.covers(thread) }
}

// `fronts` has the side that's in front at each turn.
pub fn plan(runs: [Run], fronts: [Side], stripe_count: StripeCount) -> List<Layer> {
  proved require covers_the_cloth(runs)
  require fronts.size == runs.size - 1

  // Every sliver of every stripe gets painted, however the cloth is folded, and nothing else does.
  claim every thread: Thread {
    is_striped(stripes(stripe_count), thread)
      == any layer in result { is_striped(layer.stripes, thread) }
  }

  // Each run is painted once, and whole.
  claim is_permutation(result.map(layer => layer.number), range_list(0, runs.size))
  claim every layer in result { layer.strip == runs[layer.number].strip }

  // At every turn, the side that was picked as the front is painted over the other.
  claim every i, earlier in result {
    every j, later in result {
      if later.number == earlier.number + 1 { (j > i) == (fronts[earlier.number] == :later) }
    }
  }

  all_stripes = stripes(stripe_count)
  back_to_front(fronts).map(number => {
    strip = runs[number].strip
    Layer { number, strip, stripes: parts_on(strip, all_stripes) }
  })
}
