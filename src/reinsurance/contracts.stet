// A contract, and the ordered set of them that an insurer has bought.

import json { Json }
import ./covers { Cover }
import ./exposure { Exposure, Remainder }
import ./losses { Building }
import ./money { Pesos }
import ./names { Name, repeated_name }
import ./payouts { Payout }
import ./premiums { premiums_fit }
import ./quota_share { QuotaShare }
import ./responses { Response }
import ./scope { Scope }

pub data Contract { name: Name, scope: Scope = Scope {}, cover: Cover }

// The contracts, in the order that they apply.
pub data Program { contracts: List<Contract> }
  where repeated_name(contracts, contract => contract.name) is none, "two contracts have one name",
    premiums_fit(contracts), "the reinstatement premiums could add up to too much to hold"

pub Program is Json

pub data Outcome {
  contract: Name,
  subject_loss: Pesos,  // What earlier contracts left of the losses within this one's scope.
  recovery: Pesos,
  layers: List<Payout>,
}

// Given what's left `before` it, this contract pays all that it owes, and leaves the rest of each
// building's loss `after` it.
pub spec fn Contract.settles(self, before: Remainder, outcome: Outcome, after: Remainder) -> Bool {
  if after.buildings != before.buildings { return false }
  exposure = before.within(@scope)
  credits =
    range_list(0, before.buildings.size).map(i => before.losses_left[i] - after.losses_left[i])
  outcome.contract == @name
    and outcome.subject_loss == exposure.subject_losses.sum()
    and outcome.recovery == before.losses_left.sum() - after.losses_left.sum()
    and (every i in 0..credits.size { 0 <= credits[i] <= exposure.subject_losses[i] })
    and @cover.owes(exposure, outcome.layers)
    and @cover.spreads(credits, exposure, outcome.layers)
    and @cover.keeps_to_cession(credits, before.buildings)
}

// Takes what this contract pays out of the losses that are left.
internal fn Contract.apply(self, edit remainder: Remainder) -> Outcome {
  spec before = old remainder
  spec buildings = before.buildings

  proved require @cover.full_price() <= Int.max_value()
  claim never panics
  claim result.layers.sum(payout => payout.reinstatement_premium) <= @cover.full_price()
  claim remainder.buildings == buildings and remainder.sums_left == before.sums_left
  claim every i in 0..buildings.size { remainder.losses_left[i] <= before.losses_left[i] }
  claim every i in 0..buildings.size {
    @scope.covers(buildings[i]) or remainder.losses_left[i] == before.losses_left[i]
  }

  claim remainder.losses_left.sum() + result.recovery == before.losses_left.sum()
  claim result.recovery == result.layers.sum(layer => layer.recovery)
  claim result.subject_loss == before.within(@scope).subject_losses.sum()
  claim result.subject_loss <= before.losses_left.sum()
  claim if buildings.all(building => @scope.covers(building)) {
    result.subject_loss == before.losses_left.sum()
  }

  claim result.recovery + result.layers.sum(layer => layer.unplaced) <= result.subject_loss
  claim @cover.owes(before.within(@scope), result.layers)
  claim @cover.allows(result.layers)
  claim @settles(before, result, remainder)
  claim every payout in result.layers { payout.charges_only_for_use() }

  exposure = remainder.exposure(@scope)
  subject_loss = exposure.subject_losses.sum()
  Response { layers, by_building } = @cover.respond(exposure)
  remainder.recover(by_building)
  prove by_building
    == range_list(0, buildings.size).map(i => before.losses_left[i] - remainder.losses_left[i])

  Outcome { contract: @name, subject_loss, recovery: by_building.sum(), layers }
}

// Takes what this contract was ceded out of the sums insured that are left.
internal fn Contract.take_off(self, edit remainder: Remainder) {
  spec before = old remainder

  claim never panics
  claim remainder.buildings == before.buildings and remainder.losses_left == before.losses_left
  claim every i, building in before.buildings {
    remainder.sums_left[i] == @leaves(building, before.sums_left[i])
  }

  buildings = remainder.buildings
  for i, building in buildings {
    if not @scope.covers(building) { continue }
    remainder.set_sum_left(i, @cover.sum_left(building, remainder.sums_left[i]))
  }
}

// What this contract leaves of a building's sum insured.
spec fn Contract.leaves(self, building: Building, sum_insured: Int) -> Int {
  if not @scope.covers(building) { return sum_insured }
  sum_insured - @cover.placed_sum(building, sum_insured)
}

// What these contracts leave of it, one after another.
spec fn sum_after(contracts: [Contract], building: Building) -> Int {
  last = contracts.last() else return building.sum_insured else 0
  last.leaves(building, sum_after(contracts[..contracts.size - 1], building))
}

pub spec fn sums_after(contracts: [Contract], buildings: [Building]) -> [Int] {
  buildings.map(building => sum_after(contracts, building))
}

// A surplus can't tell its part of a building's loss without the sum insured.
pub data MissingSumInsured { contract: Name, building: Name }

MissingSumInsured is Shown {
  fn text(self) -> Text {
    "the building {@building} has a loss and no sum insured, which the surplus {@contract} needs"
  }
}

pub spec fn Contract.lacks_sum_of(self, building: Building) -> Bool {
  @cover is :surplus(_)
    and @scope.covers(building)
    and building.loss > 0
    and building.sum_insured is none
}

// It names the first contract that lacks a sum insured, and that contract's first such building.
pub spec fn MissingSumInsured.is_first(self, contracts: [Contract], buildings: [Building]) -> Bool {
  contract = contracts.first_where(each => buildings.any(building => each.lacks_sum_of(building)))
    else return false
  building = buildings.first_where(each => contract.lacks_sum_of(each)) else return false
  @contract == contract.name and @building == building.id
}

internal fn Program.missing_sum_insured(self, buildings: [Building]) -> MissingSumInsured? {
  claim (result is not none)
    == @contracts.any(contract => buildings.any(building => contract.lacks_sum_of(building)))
  claim if result is some(missing) { missing.is_first(@contracts, buildings) }

  for contract in @contracts {
    if contract.cover is not :surplus(_) { continue }
    for building in buildings {
      if building.sum_insured is none and building.loss > 0 and contract.scope.covers(building) {
        return MissingSumInsured { contract: contract.name, building: building.id }
      }
    }
  }

  none
}

// What's left at the start, and then after each contract.
pub spec data Trail { steps: List<Remainder> }

// The trail leads from the original losses to `retained`. Each contract along it is handed just
// what the one before it left, and pays all that it owes on that. Only a surplus reads the sums
// insured that are left.
pub spec fn Trail.follows(
  self,
  contracts: [Contract],
  buildings: [Building],
  outcomes: [Outcome],
  retained: [Int],
) -> Bool {
  outcomes.size == contracts.size
    and @steps.size == contracts.size + 1
    and (every step in @steps { step.buildings == buildings })
    and @steps[0].losses_left == buildings.map(building => Int(building.loss))
    and @steps[contracts.size].losses_left == retained
    and every k, contract in contracts {
      contract.settles(@steps[k], outcomes[k], @steps[k + 1])
        and if contract.cover is :surplus(_) {
          @steps[k].sums_left == sums_after(contracts[..k], buildings)
        }
    }
}

// A first contract is handed the original losses and sums insured. So if it's a quota share, its
// basis changes neither what it pays nor what it leaves for later contracts.
pub proof fn first_basis_makes_no_difference(terms: QuotaShare, exposure: Exposure) {
  spec gross = Cover.quota_share(QuotaShare { ..terms, basis: :gross })
  spec net = Cover.quota_share(QuotaShare { ..terms, basis: :net })

  require exposure.subject_losses == exposure.original_losses()
  require exposure.sums_left == sums_after([], exposure.buildings)

  claim gross.respond(exposure) == net.respond(exposure)
  claim every i, building in exposure.buildings {
    gross.sum_left(building, exposure.sums_left[i]) == net.sum_left(building, exposure.sums_left[i])
  }
}
