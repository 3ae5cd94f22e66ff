// Who underwrote a layer, and how they share what it pays and earns.

import ./money { Pesos, Share, apportion, portion, whole }
import ./names { Name }

// One reinsurer's share of the whole layer.
pub data Line { reinsurer: Name, share: Share }

// The shares may add up to less than 100%. The rest is unplaced, and is the insurer's own.
pub type Placement = List<Line>
  where it.sum(line => i128(line.share.units)) <= whole, "the shares add up to more than 100%"

// How much of the layer was underwritten, out of `whole`.
internal spec fn placed_units(lines: [Line]) -> Int { lines.sum(line => line.share.units) }

// Returns each line's part of an amount that's given for the whole layer.
internal fn share_out(amount: Pesos, placement: Placement) -> List<Int> {
  spec placed = placed_units(placement)

  claim result.size == placement.size
  claim every part in result { part >= 0 }

  // Together the lines take the placed share, rounded down, so none of the rest falls on them.
  claim result.sum() * whole <= amount * placed < (result.sum() + 1) * whole
  claim result.sum() <= amount

  // No line takes a whole peso more than its own share.
  claim every i in 0..placement.size { (result[i] - 1) * whole < amount * placement[i].share.units }

  shares = placement.map(line => line.share.units)
  apportion(portion(amount, shares.sum(), whole), shares)
}
