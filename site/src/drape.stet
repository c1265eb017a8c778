// A hung cloth, with everything about it that stays the same while it moves.
import ./cloth { Cloth }
import ./layers { Side }
import ./plan { Layer, plan }
import ./stripes { StripeCount }
import ./sweeps

// From below, the higher of two hems is the nearer. From above, it's the lower.
pub type Viewpoint = below | above

pub type Drape {
  pub readonly cloth: Cloth,
  pub readonly viewpoint: Viewpoint,
  pub readonly stripe_count: StripeCount,
  // The side that's in front at each turn.
  pub readonly fronts: List<Side>,
  // Whether each layer looks as if it's in front of each other.
  covers: List<List<Bool>>,
  // How near each layer looks by itself.
  guesses: List<i16>,
  // From back to front.
  pub readonly layers: List<Layer>,
}
  claim @covers.size == @cloth.runs.size and @covers.all(row => row.size == @covers.size)
  claim @guesses.size == @cloth.runs.size
  // So all that `plan` promises holds of every drape.
  claim @fronts.size == @cloth.runs.size - 1
    and @layers == plan(@cloth.runs, @fronts, @covers, @guesses, @stripe_count)

// Whether each turn has its natural front, except at both ends of the folds in `turned`. A fold is
// a run that doubles back, and they're numbered along the hem from 0.
pub spec fn Drape.has_fronts_for(self, viewpoint: Viewpoint, turned: [Int]) -> Bool {
  every turn, front in @fronts {
    runs = @cloth.runs
    folded = if runs[turn].is_doubled_back { turn } else { turn + 1 }
    is_turned = turned.has(runs[..folded].count(run => run.is_doubled_back))
    runs[folded].is_doubled_back and (front != natural_front(@cloth, turn, viewpoint)) == is_turned
  }
}

// The folds in `turned` have their layers the other way round.
pub fn Drape.new(
  take cloth: Cloth,
  viewpoint: Viewpoint,
  turned: [Int],
  stripe_count: StripeCount,
) -> Drape {
  claim result.has_fronts_for(viewpoint, turned)
  claim identical(result.cloth, old cloth) and result.stripe_count == stripe_count

  fronts = List.filled_by(cloth.runs.size - 1, turn => {
    front = natural_front(cloth, turn, viewpoint)
    if turned.has(fold_at(cloth, turn)) { front.opposite() } else { front }
  })

  // Where the ends of a round hem overlap, a tip on the outside would lie across the skirt like a
  // stick, so it's tucked in. From below, that would hide some of the hem.
  tucks_tips = viewpoint == :above and sweeps.is_round(cloth)
  covers = List.filled_by(cloth.runs.size, layer => {
    List.filled_by(cloth.runs.size, other => {
      looks_nearer(cloth, layer, other, viewpoint)
        and not (tucks_tips
          and sweeps.is_tip_against(cloth.runs[layer].strip, cloth.runs[other].strip))
    })
  })

  guesses = sweeps.heights(cloth).map(height => if viewpoint == :below { height } else { -height })
  layers = plan(cloth.runs, fronts, covers, guesses, stripe_count)
  Drape { cloth, viewpoint, stripe_count, fronts, covers, guesses, layers }
}

// The side that looks nearer, going by which has the higher hem.
pub fn natural_front(cloth: Cloth, turn: Int, viewpoint: Viewpoint) -> Side {
  is_later_higher = cloth.overlaps.is_mostly_higher(turn + 1, turn)
  if is_later_higher == (viewpoint == :below) { :later } else { :earlier }
}

fn looks_nearer(cloth: Cloth, layer: Int, other: Int, viewpoint: Viewpoint) -> Bool {
  match viewpoint {
    :below => cloth.overlaps.is_wholly_higher(layer, other)
    :above => cloth.overlaps.is_wholly_higher(other, layer)
  }
}

// The number of the fold that a turn is at one end of.
fn fold_at(cloth: Cloth, turn: Int) -> Int {
  cloth.runs[..turn + 2].count(run => run.is_doubled_back) - 1
}

// Whether a layer is the one in front at its first thread, and at its last. It's none at an edge
// of the cloth, where there's no other layer to meet.
pub fn Drape.is_in_front(self, layer: Layer) -> (Bool?, Bool?) {
  at_first = @fronts.get(layer.number - 1).map(front => front == :later)
  at_last = @fronts.get(layer.number).map(front => front == :earlier)
  (at_first, at_last)
}

// The threads at which a layer shows an edge: where the cloth ends, or turns away behind it.
pub fn Drape.bare_edges(self, layer: Layer) -> List<Int> {
  (at_first, at_last) = @is_in_front(layer)
  var threads = List<Int>()
  if at_first != false { threads.push(layer.strip.first) }
  if at_last != false { threads.push(layer.strip.last) }
  threads
}
