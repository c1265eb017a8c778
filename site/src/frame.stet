// A few upright ribs that stand for the whole cloth when it moves.
//
// Ribs are spaced along the rail, where a fold is closed. So the layers of a fold share a rib, and
// move as one.
import ./cloth { Cloth, Fiber, spread_at }
import ./line
import ./point { Point, at }
import ./weave { hem_row, last_thread }

pub const last_rib = 16

pub type Frame {
  ribs: List<Fiber>,
  // The ends of the hem's reach from side to side.
  pub readonly left: F64,
  pub readonly right: F64,
  // How far apart the ribs are, where the cloth is narrowest.
  pub readonly rib_gap: F64,
  // How far the longest thread hangs below the rail.
  pub readonly depth: F64,
  // The numbers of the ribs.
  pub readonly longest_first: List<Int>,
}

pub fn Frame.new(cloth: Cloth) -> Frame {
  feet = cloth.fibers.map(fiber => fiber.foot)
  xs = line.averaged(feet.map(foot => foot.x), reach: 60)
  ys = line.averaged(feet.map(foot => foot.y), reach: 60)
  ribs = List.filled_by(last_rib + 1, rib => {
    along_rail = F64(rib) / F64(last_rib)
    thread = min(cloth.fibers.partition_point(it => it.along_rail < along_rail), last_thread)
    Fiber { top: cloth.fibers[thread].top, foot: at(xs[thread], ys[thread]), along_rail }
  })

  (left, right) = line.extent(feet)
  Frame {
    left,
    right,
    rib_gap: min(right - left, line.width(cloth.rail)) / F64(last_rib),
    depth: cloth.fibers.map(fiber => fiber.drop()).max() else panic("cloth has threads"),
    longest_first: List.filled_by(ribs.size, rib => rib).sorted_by(rib => -ribs[rib].drop()),
    ribs,
  }
}

pub fn share_down(row: Int) -> F64 { F64(row) / F64(hem_row) }

pub fn Frame.resting_at(self, rib: Int, row: Int) -> Point {
  @ribs[rib].resting_at(share_down(row), spread_at(share_down(row)))
}

pub fn Frame.drop(self, rib: Int) -> F64 { @ribs[rib].drop() }
