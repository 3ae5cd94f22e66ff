// Checks that a program's reinstatement premiums can be held.

import ./contracts { Contract }

// If this is true, then no premium overflows, and nor does a total of them, whatever the losses.
internal fn premiums_fit(contracts: [Contract]) -> Bool {
  claim result == (contracts.sum(contract => contract.cover.full_price()) <= Int.max_value())

  var total = 0
  for at, contract in contracts {
    invariant total == contracts[..at].sum(done => done.cover.full_price())

    (:per_risk(tower) | :catastrophe(tower)) = contract.cover else continue
    prove contract.cover.full_price() == tower.sum(layer => layer.full_price())
    spec earlier = total
    for k, layer in tower {
      invariant total == earlier + tower[..k].sum(done => done.full_price())

      terms = layer.annual else continue
      most = terms.most_premium() else return false
      total = total.checked_add(most) else return false
    }
  }

  true
}
