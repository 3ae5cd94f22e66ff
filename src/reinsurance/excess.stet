// Excess-of-loss covers, which pay the part of a loss that falls in their layers.

import ./layers { Layer, Tower, top_of }
import ./money { Pesos, apportion, least_part, most_part }
import ./payouts { Payout, Response, is_spread_in_proportion }

spec fn within(layer: Layer, loss: Int) -> Int { min(max(loss - layer.attachment, 0), layer.limit) }

// Each building's loss meets the layer by itself.
internal spec fn per_risk_demand(layer: Layer, losses: [Int]) -> Int {
  losses.sum(loss => within(layer, loss))
}

// Each layer's recovery goes to the buildings in proportion to their losses within that layer, with
// each part rounded one way or the other.
internal spec fn is_spread_by_layer(
  credits: [Int],
  losses: [Int],
  tower: [Layer],
  payouts: [Payout],
) -> Bool {
  credits.size == losses.size and every i in 0..losses.size {
    least_credit(losses[i], losses, tower, payouts)
      <= credits[i]
      <= most_credit(losses[i], losses, tower, payouts)
  }
}

spec fn least_credit(loss: Int, losses: [Int], tower: [Layer], payouts: [Payout]) -> Int {
  at = payouts.size - 1
  if at < 0 or at >= tower.size { return 0 }
  least_credit(loss, losses, tower, payouts[..at])
    + least_part(payouts[at].recovery, within(tower[at], loss), per_risk_demand(tower[at], losses))
}

spec fn most_credit(loss: Int, losses: [Int], tower: [Layer], payouts: [Payout]) -> Int {
  at = payouts.size - 1
  if at < 0 or at >= tower.size { return 0 }
  most_credit(loss, losses, tower, payouts[..at])
    + most_part(payouts[at].recovery, within(tower[at], loss), per_risk_demand(tower[at], losses))
}

internal fn per_risk(tower: Tower, losses: [Int]) -> Response {
  proved require every loss in losses { loss >= 0 }
  proved require losses.sum() <= Int.max_value()
  proved require tower.sum(layer => layer.full_price()) <= Int.max_value()
  claim never panics
  claim result.layers.sum(payout => payout.reinstatement_premium)
    <= tower.sum(layer => layer.full_price())
  claim result.fits(losses) and result.layers.size == tower.size
  claim every k, layer in tower { layer.owes(per_risk_demand(layer, losses), result.layers[k]) }
  claim is_spread_by_layer(result.by_building, losses, tower, result.layers)

  var layers = List<Payout>(), by_building = List.filled(losses.size, 0)
  for at, layer in tower {
    invariant layers.size == at and by_building.size == losses.size
    invariant by_building.sum() == layers.sum(payout => payout.recovery)
    invariant every i in 0..losses.size { 0 <= by_building[i] <= min(losses[i], top_of(tower, at)) }
    invariant by_building.sum() + layers.sum(payout => payout.unplaced)
      <= total_below(losses, top_of(tower, at))
    invariant layers.sum(payout => payout.reinstatement_premium)
      <= tower[..at].sum(done => done.full_price())
    invariant every k in 0..at { tower[k].owes(per_risk_demand(tower[k], losses), layers[k]) }
    invariant is_spread_by_layer(by_building, losses, tower, layers)

    slices = losses.map(loss => Int(layer.slice(loss)))
    prove every i in 0..losses.size { 0 <= slices[i] <= losses[i] }
    prove slices.sum() <= losses.sum()
    payout = layer.pay(slices.sum())
    prove slices.sum() == per_risk_demand(layer, losses)
    proof reaches_higher(losses, top_of(tower, at), layer)
    spec earlier = by_building
    parts = apportion(payout.recovery, slices)
    for i, recovery in parts {
      invariant by_building.size == losses.size
      invariant by_building.sum() == earlier.sum() + parts[..i].sum()
      invariant every j in 0..losses.size {
        by_building[j] == earlier[j] + if j < i { parts[j] } else { 0 }
      }

      by_building[i] += recovery
    }

    layers.push(payout)
  }

  Response { layers, by_building }
}

// How much of the losses lies in the first `top` pesos of each.
spec fn total_below(losses: [Int], top: Int) -> Int {
  claim result <= losses.sum()

  losses.sum(loss => min(loss, top))
}

proof fn reaches_higher(losses: [Int], top: Int, layer: Layer) {
  require top <= layer.attachment
  claim total_below(losses, top) + per_risk_demand(layer, losses)
    <= total_below(losses, layer.attachment + layer.limit)
}

// The buildings' losses meet the layer as one total.
internal spec fn catastrophe_demand(layer: Layer, losses: [Int]) -> Int {
  within(layer, losses.sum())
}

internal fn catastrophe(tower: Tower, losses: [Int]) -> Response {
  proved require every loss in losses { loss >= 0 }
  proved require losses.sum() <= Int.max_value()
  proved require tower.sum(layer => layer.full_price()) <= Int.max_value()
  claim never panics
  claim result.layers.sum(payout => payout.reinstatement_premium)
    <= tower.sum(layer => layer.full_price())
  claim result.fits(losses) and result.layers.size == tower.size
  claim every k, layer in tower {
    layer.owes(catastrophe_demand(layer, losses), result.layers[k])
  }

  claim is_spread_in_proportion(result.by_building, losses, result.layers)

  total = losses.sum()
  var layers = List<Payout>()
  for at, layer in tower {
    invariant layers.size == at
    invariant layers.sum(payout => payout.reinstatement_premium)
      <= tower[..at].sum(done => done.full_price())
    invariant layers.sum(payout => payout.recovery) + layers.sum(payout => payout.unplaced)
      <= min(total, top_of(tower, at))

    layers.push(layer.pay(layer.slice(total)))
  }

  // Apportioning each layer by itself could round a small building up past its loss.
  prove every payout in layers { payout.recovery >= 0 and payout.unplaced >= 0 }
  prove layers.sum(payout => payout.recovery) <= total
  by_building = apportion(layers.sum(payout => payout.recovery), losses)
  Response { layers, by_building }
}
