// Carries the sums insured forward from each contract to the next, for a later surplus.

part of contracts

// Takes what this contract was ceded out of the sums insured that are left.
internal fn Contract.take_off(self, edit remainder: Remainder) {
  spec before = old remainder

  claim never panics
  claim remainder.buildings == before.buildings and remainder.losses_left == before.losses_left
  claim every i, building in before.buildings {
    remainder.sums_left[i] == @leaves(building, before.sums_left[i])
  }

  buildings = remainder.buildings
  for i, building in buildings {
    if not @scope.covers(building) { continue }
    remainder.set_sum_left(i, @cover.sum_left(building, remainder.sums_left[i]))
  }
}

// What this contract leaves of a building's sum insured.
spec fn Contract.leaves(self, building: Building, sum_insured: Int) -> Int {
  if not @scope.covers(building) { return sum_insured }
  sum_insured - @cover.placed_sum(building, sum_insured)
}

// What these contracts leave of it, one after another.
spec fn sum_after(contracts: [Contract], building: Building) -> Int {
  last = contracts.last() else return building.sum_insured else 0
  last.leaves(building, sum_after(contracts[..contracts.size - 1], building))
}

pub spec fn sums_after(contracts: [Contract], buildings: [Building]) -> [Int] {
  buildings.map(building => sum_after(contracts, building))
}
