// Who underwrote a layer, and how they share what it pays and earns.

import ./money { Pesos, Share, apportion, is_in_proportion, portion, whole }
import ./names { Name }

// One reinsurer's share of the whole layer.
pub data Line { reinsurer: Name, share: Share }

// The shares may add up to less than 100%. The rest is unplaced, and is the insurer's own.
pub type Placement = List<Line>
  where it.sum(line => i128(line.share.units)) <= whole, "the shares add up to more than 100%"

// How much of the layer was underwritten, out of `whole`.
internal spec fn placed_units(lines: [Line]) -> Int { lines.sum(line => line.share.units) }

// The underwritten part of an amount that's given for the whole layer, rounded down.
internal fn placed_part(amount: Pesos, placement: Placement) -> Pesos {
  claim result == amount * placed_units(placement) / whole and result <= amount

  portion(amount, placement.sum(line => line.share.units), whole)
}

// `part` is less than a peso above this line's exact share of `amount`, and less than two below it.
// It can lose up to one when the lines' total is rounded down, and another when that's divided.
internal spec fn Line.is_near_share(self, part: Int, amount: Int) -> Bool {
  (part - 1) * whole < amount * @share.units < (part + 2) * whole
}

// Returns each line's part of an amount that's given for the whole layer.
internal fn share_out(amount: Pesos, placement: Placement) -> List<Int> {
  spec placed = placed_units(placement)

  claim result.size == placement.size
  claim every part in result { part >= 0 }

  // Together the lines take the placed share, rounded down, so none of the rest falls on them.
  claim result.sum() * whole <= amount * placed < (result.sum() + 1) * whole
  claim result.sum() <= amount

  // They divide that by their shares, so no line takes another's or escapes its own.
  claim every i, line in placement {
    is_in_proportion(result[i], result.sum(), line.share.units, placed)
  }

  claim every i, line in placement { line.is_near_share(result[i], amount) }

  shares = placement.map(line => line.share.units)
  total = placed_part(amount, placement)
  parts = apportion(total, shares)
  prove every i, line in placement { line.is_near_share(parts[i], amount) } by {
    rounded_twice(line, parts[i], total, amount, placed)
  }

  parts
}

proof fn rounded_twice(line: Line, part: Int, total: Int, amount: Int, placed: Int) {
  require line.share.units <= placed
  require total * whole <= amount * placed < (total + 1) * whole
  require is_in_proportion(part, total, line.share.units, placed)
  claim line.is_near_share(part, amount)
}
