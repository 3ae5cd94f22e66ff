// Passes one earthquake's losses through a program of reinsurance contracts. This is the only
// module that a caller needs to import, and `settle` is its only job.

import json { Json }
import ./accounts { by_reinsurer, lines_of, payments_in, premium_to, recovery_from }
import ./annual
import ./contracts { sums_after }
import ./covers
import ./exposure { Remainder }
import ./layers
import ./losses
import ./money
import ./names
import ./payouts
import ./placement
import ./quota_share
import ./scope
import ./surplus
import ./trail { Trail }

pub type Name = names.Name
pub type Pesos = money.Pesos
pub type Share = money.Share

// What was lost.
pub type Losses = losses.Losses
pub type LossesError = losses.LossesError
pub type Building = losses.Building
pub type Region = losses.Region
pub type Occupancy = losses.Occupancy

// What was bought.
pub type Program = contracts.Program
pub type Contract = contracts.Contract
pub type Scope = scope.Scope
pub type Cover = covers.Cover
pub type QuotaShare = quota_share.QuotaShare
pub type Basis = quota_share.Basis
pub type Surplus = surplus.Surplus
pub type SurplusLayer = surplus.SurplusLayer
pub type Retention = surplus.Retention
pub type RetentionByOccupancy = surplus.RetentionByOccupancy
pub type LineCount = surplus.LineCount
pub type Tower = layers.Tower
pub type Layer = layers.Layer
pub type Limit = layers.Limit
pub type AnnualTerms = annual.AnnualTerms
pub type Rate = annual.Rate
pub type Placement = placement.Placement
pub type Line = placement.Line

// Who pays.
pub type Account = accounts.Account
pub type Outcome = contracts.Outcome
pub type Payout = payouts.Payout
pub type Payment = payouts.Payment
pub type Cession = payouts.Cession
pub type AnnualUse = annual.AnnualUse
pub type MissingSumInsured = contracts.MissingSumInsured

pub data Settlement {
  loss: Pesos,
  recovery: Pesos,
  retained: Pesos,
  reinstatement_premium: Pesos,  // The insurer owes this as well. It's no part of the loss.
  reinsurers: accounts.Accounts,
  contracts: List<Outcome>,         // In the program's order.
  retained_by_building: List<Int>,  // In the order of the losses.
}

pub Settlement is Json

// Fails with `MissingSumInsured` if a surplus covers a building that has a loss and no sum insured.
pub fn settle(losses: Losses, program: Program) -> Settlement {
  spec buildings = losses.buildings

  claim never panics
  claim terminates
  claim fails
    == program.contracts.any(contract => buildings.any(building => contract.lacks_sum_of(building)))
  claim if fails MissingSumInsured(missing) { missing.is_first(program.contracts, buildings) }

  // Recoveries and the retained loss add up to the original loss, however they're itemized.
  claim if succeeds { result.loss == buildings.sum(building => building.loss) }
  claim if succeeds { result.recovery + result.retained == result.loss }
  claim if succeeds {
    result.recovery == result.contracts.sum(outcome => outcome.recovery)
  }

  claim if succeeds {
    result.recovery == result.reinsurers.values().sum(account => account.recovery)
  }

  claim if succeeds { result.retained == result.retained_by_building.sum() }
  claim if succeeds {
    every outcome in result.contracts {
      outcome.recovery == outcome.layers.sum(layer => layer.recovery)
    }
  }

  // The insurer owes just the layers' premiums.
  claim if succeeds {
    result.reinstatement_premium
      == result.contracts.sum(outcome => outcome.layers.sum(layer => layer.reinstatement_premium))
  }

  claim if succeeds {
    result.reinstatement_premium
      == result.reinsurers.values().sum(account => account.reinstatement_premium)
  }

  claim if succeeds {
    every outcome in result.contracts {
      every payout in outcome.layers { payout.charges_only_for_use() }
    }
  }

  // Each reinsurer that has a line has an account, which holds just what its own lines come to.
  claim if succeeds {
    every name: Name {
      result.reinsurers.has(name) == (lines_of(name, result.contracts) > 0)
    }
  }

  claim if succeeds {
    every name: Name {
      if result.reinsurers.get(name) is some(account) {
        account.recovery == recovery_from(name, result.contracts)
          and account.reinstatement_premium == premium_to(name, result.contracts)
      }
    }
  }

  // Each contract keeps to its limits and its placement, and sees no peso that's been recovered.
  claim if succeeds { result.contracts.size == program.contracts.size }
  claim if succeeds {
    every k, outcome in result.contracts { program.contracts[k].cover.allows(outcome.layers) }
  }

  claim if succeeds {
    every k, outcome in result.contracts {
      outcome.subject_loss + result.contracts[..k].sum(earlier => earlier.recovery) <= result.loss
    }
  }

  // The contracts apply in order, and each pays all that it owes on just what the earlier ones
  // left.
  claim if succeeds {
    any trail: Trail {
      trail.follows(program.contracts, buildings, result.contracts, result.retained_by_building)
    }
  }

  // No peso is hidden from a contract that covers every building.
  claim if succeeds {
    every k, outcome in result.contracts {
      if buildings.all(building => program.contracts[k].scope.covers(building)) {
        outcome.subject_loss + result.contracts[..k].sum(earlier => earlier.recovery) == result.loss
      }
    }
  }

  // A contract's layers never bear the same peso, so none pays for what's unplaced in another.
  claim if succeeds {
    every outcome in result.contracts {
      outcome.recovery + outcome.layers.sum(layer => layer.unplaced) <= outcome.subject_loss
    }
  }

  // A surplus layer bears no more for a building than was ceded, and its rows add up to its
  // recovery.
  claim if succeeds {
    every k, outcome in result.contracts {
      if program.contracts[k].cover is :surplus(_) {
        every payout in outcome.layers { payout.is_itemized() }
      }
    }
  }

  // No building recovers more than it lost, and one that no contract covers recovers nothing.
  claim if succeeds { result.retained_by_building.size == buildings.size }
  claim if succeeds {
    every i in 0..buildings.size { 0 <= result.retained_by_building[i] <= buildings[i].loss }
  }

  claim if succeeds {
    every i in 0..buildings.size {
      result.retained_by_building[i] == buildings[i].loss
        or any contract in program.contracts { contract.scope.covers(buildings[i]) }
    }
  }

  if program.missing_sum_insured(losses.buildings) is some(missing) { fail missing }

  // Any sum insured that's still unknown is of a building that has no loss for a surplus to share.
  var remainder = Remainder(losses), outcomes = List<Outcome>()
  last_surplus = program.contracts.find_last_where(contract => contract.cover is :surplus(_))
  spec var trail = Trail { steps: [remainder] }
  for at, contract in program.contracts {
    invariant remainder.buildings == buildings and outcomes.size == at
    invariant remainder.losses_left.sum() + outcomes.sum(outcome => outcome.recovery)
      == losses.total
    invariant outcomes.sum(outcome => outcome.layers.sum(layer => layer.reinstatement_premium))
      <= program.contracts[..at].sum(done => done.cover.full_price())
    invariant if last_surplus is some(last) and at <= last {
      remainder.sums_left == sums_after(program.contracts[..at], buildings)
    }

    invariant trail.follows(program.contracts[..at], buildings, outcomes, remainder.losses_left)
    invariant identical(trail.steps[at], remainder)

    outcomes.push(contract.apply(edit remainder))

    // Only a surplus reads the sums insured, so a program without one doesn't wait for this.
    if last_surplus is some(last) and at < last { contract.take_off(edit remainder) }
    spec trail = Trail { steps: trail.steps + [remainder] }
  }

  retained_by_building = remainder.into_losses_left()
  prove trail.follows(program.contracts, buildings, outcomes, retained_by_building)

  payments = payments_in(outcomes)
  prove every loss in retained_by_building { loss >= 0 }
  prove retained_by_building.sum() >= 0
  prove outcomes.sum(outcome => outcome.recovery)
    == outcomes.sum(outcome => outcome.layers.sum(layer => layer.recovery))
  prove payments.sum(payment => payment.recovery) <= losses.total
  Settlement {
    loss: losses.total,
    recovery: outcomes.sum(outcome => outcome.recovery),
    retained: retained_by_building.sum(),
    reinstatement_premium: payments.sum(payment => payment.reinstatement_premium),
    reinsurers: by_reinsurer(payments),
    contracts: outcomes,
    retained_by_building,
  }
}
