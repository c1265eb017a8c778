// Which layer of a fold is in front.
//
// Each run of the hem hangs as one layer, and a layer is painted whole, from the rail to the hem.
// So one order of painting settles what hides what, along the whole of every fold.
import ./weave { Strip, Thread }

// One of the two layers that meet at a turn, by their order along the hem.
pub type Side = earlier | later

pub fn Side.opposite(self) -> Side {
  if self == :earlier { :later } else { :earlier }
}

// How near each layer is to the viewer. `fronts` has the side that's in front at each turn.
fn nearness_of(fronts: [Side]) -> List<Int> {
  claim result.size == fronts.size + 1
  claim every turn, front in fronts {
    result[turn + 1] == result[turn] + (if front == :later { 1 } else { -1 })
  }

  var nearness: List<Int> = [0]
  for turn, front in fronts {
    nearness.push(nearness[turn] + (if front == :later { 1 } else { -1 }))
  }

  nearness
}

// Whether two layers meet at a turn, with the first in front. Layers n and n + 1 meet at turn n.
fn is_front_of(fronts: [Side], layer: Int, other: Int) -> Bool {
  (layer == other + 1 and fronts[other] == :later)
    or (other == layer + 1 and fronts[layer] == :earlier)
}

// Corrects a guess at how near each layer is, so that none is farther than a layer that it lies
// over. Each is put midway between the nearest guess that's under it and the farthest that's over
// it, and the answers are doubled to keep them whole.
fn corrected(guesses: [i16], lies_over: fn(Int, Int) -> Bool) -> List<Int> {
  claim result.size == guesses.size

  var under: List<i16> = guesses, over: List<i16> = guesses

  // Each round carries the guesses at least one layer further.
  for _ in guesses {
    var is_settled = true
    for upper in 0..guesses.size {
      for lower in 0..guesses.size {
        if (under[upper] < under[lower] or over[upper] < over[lower]) and lies_over(upper, lower) {
          under[upper] = max(under[upper], under[lower])
          over[lower] = min(over[upper], over[lower])
          is_settled = false
        }
      }
    }

    if is_settled { break }
  }

  List.filled_by(guesses.size, layer => Int(under[layer]) + over[layer])
}

// The numbers of the layers, in the order to paint them. If `covers[a][b]`, then layer a is painted
// over layer b, as far as the fronts allow. What those leave open goes by a guess at how near each
// layer is.
pub fn back_to_front(fronts: [Side], covers: [List<Bool>], guesses: [i16]) -> List<Int> {
  require covers.size == fronts.size + 1 and covers.all(row => row.size == covers.size)
  require guesses.size == covers.size
  claim never panics

  // Every layer is painted, and only once, so none can be both in front of another and behind it.
  claim is_permutation(result, range_list(0, fronts.size + 1))

  // At every turn, the layer that was picked as the front is painted over the other.
  claim every i, earlier in result {
    every j, later in result {
      if later == earlier + 1 { (j > i) == (fronts[earlier] == :later) }
    }
  }

  tiers = corrected(guesses, (a, b) => is_front_of(fronts, a, b) or covers[a][b])
  nearness = nearness_of(fronts)
  var order = List.filled_by(nearness.size, layer => layer).sorted_by(layer => nearness[layer])

  // That suits the fronts already. Now each place goes to the first layer of the farthest tier that
  // covers none of those still waiting. If there's none, the hem is tangled or a fold was turned,
  // and the order within that tier stands.
  for place in 0..nearness.size {
    invariant is_permutation(order, range_list(0, fronts.size + 1))
    invariant every j, later in order {
      every i in 0..j { not is_front_of(fronts, order[i], later) }
    }

    waiting = order[place..]
    farthest = waiting.map(layer => tiers[layer]).min()
    var next = waiting.find_where(layer => {
      tiers[layer] == farthest
        and not waiting.any(other => is_front_of(fronts, layer, other) or covers[layer][other])
    })

    if next is none {
      next = waiting.find_where(layer => {
        tiers[layer] == farthest and not waiting.any(other => is_front_of(fronts, layer, other))
      })
    }

    if next is some(skipped) {
      layer = order.remove(place + skipped)
      order.insert(place, layer)
    }
  }

  order
}

// The parts of some stripes that are on one layer. A stripe is only ever parted lengthwise, where
// it goes round a turn, so each part still runs from the rail to the hem.
pub fn parts_on(layer: Strip, stripes: [Strip]) -> List<Strip> {
  claim every thread: Thread {
    result.any(part => part.covers(thread))
      == (layer.covers(thread) and stripes.any(stripe => stripe.covers(thread)))
  }

  claim result.size == stripes.count(stripe => stripe.meets(layer))

  stripes.filter_map(stripe => stripe.overlap(layer))
}
