// The plan for painting the cloth: its layers from back to front, each with its share of the
// stripes. A plan is made from the hem alone, and is never told how the cloth is moving.
import ./layers { Side, back_to_front, parts_on }
import ./runs { Run, covers_the_cloth }
import ./stripes { StripeCount, stripes }
import ./weave { Strip, Thread, last_thread }

pub data Layer {
  // Its place along the hem. Layers n and n + 1 meet at turn n.
  number: Int,
  strip: Strip,
  stripes: List<Strip>,
}

spec fn is_striped(strips: [Strip], thread: Int) -> Bool {
  any strip in strips { strip.covers(thread) }
}

// `fronts` has the side that's in front at each turn, and `covers` and `guesses` are as for
// `back_to_front`.
pub fn plan(
  runs: [Run],
  fronts: [Side],
  covers: [List<Bool>],
  guesses: [i16],
  stripe_count: StripeCount,
) -> List<Layer> {
  proved require covers_the_cloth(runs)
  require fronts.size == runs.size - 1
  require covers.size == runs.size and covers.all(row => row.size == covers.size)
  require guesses.size == runs.size
  claim never panics

  // Every sliver of every stripe gets painted, however the cloth is folded, and nothing else does.
  claim every thread: Thread {
    is_striped(stripes(stripe_count), thread)
      == any layer in result { is_striped(layer.stripes, thread) }
  }

  // A layer has just the stripes that lie on it, and has each in one piece.
  claim every layer in result {
    every thread: Thread {
      is_striped(layer.stripes, thread)
        == (layer.strip.covers(thread) and is_striped(stripes(stripe_count), thread))
    }
  }

  claim every layer in result {
    layer.stripes.size == stripes(stripe_count).count(stripe => stripe.meets(layer.strip))
  }

  // Each run is painted once, and whole.
  claim is_permutation(result.map(layer => layer.number), range_list(0, runs.size))
  claim every layer in result { layer.strip == runs[layer.number].strip }

  // So no sliver of the cloth is left out, and none is painted at two depths.
  claim every thread in 0..last_thread {
    any layer in result { layer.strip.covers(thread) }
  }

  claim every j, later in result {
    every earlier in result[..j] { not earlier.strip.meets(later.strip) }
  }

  // At every turn, the side that was picked as the front is painted over the other.
  claim every i, earlier in result {
    every j, later in result {
      if later.number == earlier.number + 1 { (j > i) == (fronts[earlier.number] == :later) }
    }
  }

  all_stripes = stripes(stripe_count)
  layers = back_to_front(fronts, covers, guesses).map(number => {
    strip = runs[number].strip
    Layer { number, strip, stripes: parts_on(strip, all_stripes) }
  })

  // The first claim rests on this, since a stripe's sliver has to be on some layer.
  prove every thread in 0..last_thread {
    any layer in layers { layer.strip.covers(thread) }
  }

  layers
}
