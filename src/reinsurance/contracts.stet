// A contract, the ordered set of them that an insurer has bought, and how one is applied.

part missing_sums, sums_insured

import json { Json }
import ./covers { Cover }
import ./exposure { Remainder }
import ./losses { Building }
import ./money { Pesos }
import ./names { Name, repeated_name }
import ./payouts { Payout }
import ./premiums { premiums_fit }
import ./responses { Response }
import ./scope { Scope }

pub data Contract { name: Name, scope: Scope = Scope {}, cover: Cover }

// The contracts, in the order that they apply.
pub data Program { contracts: List<Contract> }
  where repeated_name(contracts, contract => contract.name) is none, "two contracts have one name",
    premiums_fit(contracts), "the reinstatement premiums could add up to too much to hold"

pub Program is Json

pub data Outcome {
  contract: Name,
  subject_loss: Pesos,  // What earlier contracts left of the losses within this one's scope.
  recovery: Pesos,
  layers: List<Payout>,
}

// Takes what this contract pays out of the losses that are left.
internal fn Contract.apply(self, edit remainder: Remainder) -> Outcome {
  spec before = old remainder
  spec buildings = before.buildings

  proved require @cover.full_price() <= Int.max_value()
  claim never panics
  claim result.layers.sum(payout => payout.reinstatement_premium) <= @cover.full_price()
  claim remainder.buildings == buildings and remainder.sums_left == before.sums_left
  claim every i in 0..buildings.size { remainder.losses_left[i] <= before.losses_left[i] }
  claim every i in 0..buildings.size {
    @scope.covers(buildings[i]) or remainder.losses_left[i] == before.losses_left[i]
  }

  claim remainder.losses_left.sum() + result.recovery == before.losses_left.sum()
  claim result.recovery == result.layers.sum(layer => layer.recovery)
  claim result.subject_loss == before.within(@scope).subject_losses.sum()
  claim result.subject_loss <= before.losses_left.sum()
  claim if buildings.all(building => @scope.covers(building)) {
    result.subject_loss == before.losses_left.sum()
  }

  claim result.recovery + result.layers.sum(layer => layer.unplaced) <= result.subject_loss
  claim @cover.allows(result.layers)
  claim @settles(before, result, remainder)
  claim every payout in result.layers { payout.charges_only_for_use() }

  exposure = remainder.exposure(@scope)
  subject_loss = exposure.subject_losses.sum()
  Response { layers, by_building } = @cover.respond(exposure)
  remainder.recover(by_building)
  prove by_building
    == range_list(0, buildings.size).map(i => before.losses_left[i] - remainder.losses_left[i])

  Outcome { contract: @name, subject_loss, recovery: by_building.sum(), layers }
}

// Given what's left `before` it, this contract pays all that it owes, and leaves the rest of each
// building's loss `after` it.
pub spec fn Contract.settles(self, before: Remainder, outcome: Outcome, after: Remainder) -> Bool {
  if after.buildings != before.buildings { return false }
  exposure = before.within(@scope)
  credits =
    range_list(0, before.buildings.size).map(i => before.losses_left[i] - after.losses_left[i])
  outcome.contract == @name
    and outcome.subject_loss == exposure.subject_losses.sum()
    and outcome.recovery == before.losses_left.sum() - after.losses_left.sum()
    and (every i in 0..credits.size { 0 <= credits[i] <= exposure.subject_losses[i] })
    and @cover.owes(exposure, outcome.layers)
    and @cover.spreads(credits, exposure, outcome.layers)
    and @cover.keeps_to_cession(credits, before.buildings)
}
