// These tests import only the library's front module, as a caller does.

import ./reinsurance/reinsurance as library { AnnualTerms, Layer, Limit, Line, Rate }

test "a caller can check and build a layer from its own numbers" {
  expect Limit.of(0) is none
  limit = Limit.of(100) else panic("it's above 0")
  reinstatements = [0, 150].map(percent => Rate.units(percent * 1_000_000))
  annual = AnnualTerms { premium: 40, reinstatements, used: 50 }
  layer = Layer { attachment: 0, limit, annual, placement: [Line { reinsurer: "A", share: 100 }] }

  mill = library.Building { id: "mill", region: :maule, occupancy: :industrial, loss: 900 }
  contract = library.Contract { name: "cat", cover: :catastrophe([layer]) }
  settlement = library.settle(library.Losses([mill]), library.Program { contracts: [contract] })
  expect (settlement.recovery, settlement.reinstatement_premium) == (100, 30)
}
