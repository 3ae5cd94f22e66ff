// What a contract's layers pay, and which buildings they pay it for.

import ./money { is_in_proportion, least_part, most_part }
import ./payouts { Payout }

internal data Response { layers: List<Payout>, by_building: List<Int> }

// The buildings are credited with just what the layers pay, and none with more than its loss. The
// losses also have room for what the layers leave unplaced.
internal spec fn Response.fits(self, losses: [Int]) -> Bool {
  @by_building.sum() == @layers.sum(layer => layer.recovery)
    and @by_building.sum() + @layers.sum(layer => layer.unplaced) <= losses.sum()
    and @by_building.size == losses.size
    and every i in 0..losses.size { 0 <= @by_building[i] <= losses[i] }
}

// Each building's credit is its part of what the layers pay together, in proportion to its weight.
internal spec fn is_spread_in_proportion(
  credits: [Int],
  weights: [Int],
  payouts: [Payout],
) -> Bool {
  recovery = payouts.sum(payout => payout.recovery)
  credits.size == weights.size and every i in 0..weights.size {
    is_in_proportion(credits[i], recovery, weights[i], weights.sum())
  }
}

// Each layer's recovery goes to the buildings in proportion to its losses on them, with each part
// rounded one way or the other. Layer k's loss on building i is `slices[k][i]`.
internal spec fn is_spread_by_layer(credits: [Int], slices: [[Int]], payouts: [Payout]) -> Bool {
  every i, credit in credits {
    bounds = credit_bounds(i, slices, payouts)
    bounds.least <= credit <= bounds.most
  }
}

spec data Bounds { least: Int, most: Int }

spec fn credit_bounds(i: Int, slices: [[Int]], payouts: [Payout]) -> Bounds {
  top = payouts.size - 1
  if not 0 <= top < slices.size { return Bounds { least: 0, most: 0 } }
  lower = credit_bounds(i, slices, payouts[..top])
  (recovery, slice, total) = (payouts[top].recovery, slices[top].get(i) else 0, slices[top].sum())
  Bounds {
    least: lower.least + least_part(recovery, slice, total),
    most: lower.most + most_part(recovery, slice, total),
  }
}

// The start of a response that's built a layer at a time.
internal fn Response.empty(building_count: Size) -> Response {
  Response { layers: [], by_building: List.filled(building_count, 0) }
}

// Adds the next layer up. `parts` is what it pays for each building.
internal fn Response.add_layer(edit self, take payout: Payout, parts: [Int]) {
  spec earlier = old @by_building

  proved require parts.size == @by_building.size
  proved require every i, part in parts { 0 <= @by_building[i] + part <= Int.max_value() }
  claim never panics
  claim @layers == old @layers + [old payout]
  claim @by_building.size == parts.size and @by_building.sum() == earlier.sum() + parts.sum()
  claim every i, part in parts { @by_building[i] == earlier[i] + part }

  for i, part in parts { @by_building[i] += part }

  @layers.push(payout)
}
