// How `settle` claims that its contracts apply in order. None of this runs.

import ./contracts { Contract, Outcome, sums_after }
import ./exposure { Remainder }
import ./losses { Building }

// What's left at the start, and then after each contract.
pub spec data Trail { steps: List<Remainder> }

// The trail leads from the original losses to `retained`. Each contract along it is handed just
// what the one before it left, and pays all that it owes on that. Only a surplus reads the sums
// insured that are left.
pub spec fn Trail.follows(
  self,
  contracts: [Contract],
  buildings: [Building],
  outcomes: [Outcome],
  retained: [Int],
) -> Bool {
  outcomes.size == contracts.size
    and @steps.size == contracts.size + 1
    and (every step in @steps { step.buildings == buildings })
    and @steps[0].losses_left == buildings.map(building => Int(building.loss))
    and @steps[contracts.size].losses_left == retained
    and every k, contract in contracts {
      contract.settles(@steps[k], outcomes[k], @steps[k + 1])
        and if contract.cover is :surplus(_) {
          @steps[k].sums_left == sums_after(contracts[..k], buildings)
        }
    }
}
