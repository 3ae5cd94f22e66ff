// Excess-of-loss covers, which pay the part of a loss that falls in their layers.

import ./layers { Layer, Tower, top_of }
import ./money { Pesos, apportion }
import ./payouts { Payout, Response }

// Each building's loss meets the layer by itself.
internal spec fn per_risk_demand(layer: Layer, losses: [Int]) -> Int {
  losses.sum(loss => min(max(loss - layer.attachment, 0), layer.limit))
}

internal fn per_risk(tower: Tower, losses: [Int]) -> Response {
  proved require every loss in losses { loss >= 0 }
  claim result.fits(losses) and result.layers.size == tower.size
  claim every k, layer in tower { layer.owes(per_risk_demand(layer, losses), result.layers[k]) }

  var layers = List<Payout>(), by_building = List.filled(losses.size, 0)
  for at, layer in tower {
    invariant layers.size == at and by_building.size == losses.size
    invariant by_building.sum() == layers.sum(payout => payout.recovery)
    invariant every i in 0..losses.size { 0 <= by_building[i] <= min(losses[i], top_of(tower, at)) }

    slices = losses.map(loss => Int(layer.slice(loss)))
    payout = layer.pay(slices.sum())
    for i, recovery in apportion(payout.recovery, slices) { by_building[i] += recovery }
    layers.push(payout)
  }

  Response { layers, by_building }
}

// The buildings' losses meet the layer as one total.
internal spec fn catastrophe_demand(layer: Layer, losses: [Int]) -> Int {
  min(max(losses.sum() - layer.attachment, 0), layer.limit)
}

internal fn catastrophe(tower: Tower, losses: [Int]) -> Response {
  proved require every loss in losses { loss >= 0 }
  claim result.fits(losses) and result.layers.size == tower.size
  claim every k, layer in tower {
    layer.owes(catastrophe_demand(layer, losses), result.layers[k])
  }

  total = losses.sum()
  var layers = List<Payout>()
  for at, layer in tower {
    invariant layers.size == at
    invariant layers.sum(payout => payout.recovery) <= min(total, top_of(tower, at))

    layers.push(layer.pay(layer.slice(total)))
  }

  // Apportioning each layer by itself could round a small building up past its loss.
  by_building = apportion(layers.sum(payout => payout.recovery), losses)
  Response { layers, by_building }
}
