// The refusal for a sum insured that a surplus needs.

part of contracts

// A surplus can't tell its part of a building's loss without the sum insured.
pub data MissingSumInsured { contract: Name, building: Name }

MissingSumInsured is Shown {
  fn text(self) -> Text {
    "the building {@building} has a loss and no sum insured, which the surplus {@contract} needs"
  }
}

pub spec fn Contract.lacks_sum_of(self, building: Building) -> Bool {
  @cover is :surplus(_)
    and @scope.covers(building)
    and building.loss > 0
    and building.sum_insured is none
}

// It names the first contract that lacks a sum insured, and that contract's first such building.
pub spec fn MissingSumInsured.is_first(self, contracts: [Contract], buildings: [Building]) -> Bool {
  contract = contracts.first_where(each => buildings.any(building => each.lacks_sum_of(building)))
    else return false
  building = buildings.first_where(each => contract.lacks_sum_of(each)) else return false
  @contract == contract.name and @building == building.id
}

internal fn Program.missing_sum_insured(self, buildings: [Building]) -> MissingSumInsured? {
  claim (result is not none)
    == @contracts.any(contract => buildings.any(building => contract.lacks_sum_of(building)))
  claim if result is some(missing) { missing.is_first(@contracts, buildings) }

  for contract in @contracts {
    if contract.cover is not :surplus(_) { continue }
    for building in buildings {
      if building.sum_insured is none and building.loss > 0 and contract.scope.covers(building) {
        return MissingSumInsured { contract: contract.name, building: building.id }
      }
    }
  }

  none
}
