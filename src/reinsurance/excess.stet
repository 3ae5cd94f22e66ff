// Excess-of-loss covers, which pay the part of a loss that falls in their layers. They read nothing
// of an Exposure but its subject losses.

import ./layers { Layer, Tower, top_of }
import ./money { Pesos, apportion }
import ./payouts { Payout }
import ./responses { Response, is_spread_by_layer, is_spread_in_proportion }

spec fn within(layer: Layer, loss: Int) -> Int { min(max(loss - layer.attachment, 0), layer.limit) }

// Each building's loss meets the layer by itself.
internal spec fn per_risk_demand(layer: Layer, losses: [Int]) -> Int {
  losses.sum(loss => within(layer, loss))
}

// Each per-risk layer's loss on each building.
internal spec fn slices_by_layer(tower: [Layer], losses: [Int]) -> [[Int]] {
  tower.map(layer => losses.map(loss => within(layer, loss)))
}

internal fn per_risk(tower: Tower, subject_losses: [Int]) -> Response {
  spec all_slices = slices_by_layer(tower, subject_losses)

  proved require every loss in subject_losses { loss >= 0 }
  proved require subject_losses.sum() <= Int.max_value()
  proved require tower.sum(layer => layer.full_price()) <= Int.max_value()
  claim never panics
  claim result.layers.sum(payout => payout.reinstatement_premium)
    <= tower.sum(layer => layer.full_price())
  claim result.fits(subject_losses) and result.layers.size == tower.size
  claim every k, layer in tower {
    layer.owes(per_risk_demand(layer, subject_losses), result.layers[k])
  }

  claim is_spread_by_layer(result.by_building, all_slices, result.layers)

  var response = Response.empty(subject_losses.size)
  for at, layer in tower {
    invariant response.layers.size == at
      and response.fits(losses_below(subject_losses, top_of(tower, at)))
    invariant response.layers.sum(payout => payout.reinstatement_premium)
      <= tower[..at].sum(done => done.full_price())
    invariant every k in 0..at {
      tower[k].owes(per_risk_demand(tower[k], subject_losses), response.layers[k])
    }

    invariant is_spread_by_layer(response.by_building, all_slices, response.layers)

    slices = subject_losses.map(loss => Int(layer.slice(loss)))
    prove slices == all_slices[at]
    prove every i in 0..subject_losses.size { 0 <= slices[i] <= subject_losses[i] }
    prove slices.sum() <= subject_losses.sum()
    payout = layer.pay(slices.sum())
    prove slices.sum() == per_risk_demand(layer, subject_losses)
    proof layers_stack_up(subject_losses, top_of(tower, at), layer)
    parts = apportion(payout.recovery, slices)
    response.add_layer(payout, parts)
  }

  response
}

// How much of each loss lies in its first `top` pesos.
spec fn losses_below(losses: [Int], top: Int) -> [Int] {
  claim result.sum() <= losses.sum()

  losses.map(loss => min(loss, top))
}

// A layer that attaches at or above `top` bears none of the pesos below it.
proof fn layers_stack_up(losses: [Int], top: Int, layer: Layer) {
  require top <= layer.attachment
  claim losses_below(losses, top).sum() + per_risk_demand(layer, losses)
    <= losses_below(losses, layer.attachment + layer.limit).sum()
}

// The buildings' losses meet the layer as one total.
internal spec fn catastrophe_demand(layer: Layer, losses: [Int]) -> Int {
  within(layer, losses.sum())
}

internal fn catastrophe(tower: Tower, subject_losses: [Int]) -> Response {
  proved require every loss in subject_losses { loss >= 0 }
  proved require subject_losses.sum() <= Int.max_value()
  proved require tower.sum(layer => layer.full_price()) <= Int.max_value()
  claim never panics
  claim result.layers.sum(payout => payout.reinstatement_premium)
    <= tower.sum(layer => layer.full_price())
  claim result.fits(subject_losses) and result.layers.size == tower.size
  claim every k, layer in tower {
    layer.owes(catastrophe_demand(layer, subject_losses), result.layers[k])
  }

  claim is_spread_in_proportion(result.by_building, subject_losses, result.layers)

  total = subject_losses.sum()
  var layers = List<Payout>()
  for at, layer in tower {
    invariant layers.size == at
    invariant layers.sum(payout => payout.reinstatement_premium)
      <= tower[..at].sum(done => done.full_price())
    invariant layers.sum(payout => payout.recovery) + layers.sum(payout => payout.unplaced)
      <= min(total, top_of(tower, at))

    layers.push(layer.pay(layer.slice(total)))
  }

  // Apportioning each layer by itself could round a small building up past its loss.
  prove every payout in layers { payout.recovery >= 0 and payout.unplaced >= 0 }
  prove layers.sum(payout => payout.recovery) <= total
  by_building = apportion(layers.sum(payout => payout.recovery), subject_losses)
  Response { layers, by_building }
}
