// These tests import only the library's front module, as a caller does.

import ./reinsurance/reinsurance as library { AnnualTerms, Layer, Limit, Line, Rate }

test "a caller can check and build a layer from its own numbers" {
  expect Limit.of(0) is none
  limit = Limit.of(100) else panic("it's above 0")
  reinstatements = [0, 150].map(percent => Rate.units(percent * 1_000_000))
  annual = AnnualTerms { premium: 40, reinstatements, used: 50 }
  layer = Layer { attachment: 0, limit, annual, placement: [Line { reinsurer: "A", share: 100 }] }

  mill = library.Building { id: "mill", region: :maule, occupancy: :industrial, loss: 900 }
  contract = library.Contract { name: "cat", cover: :catastrophe([layer]) }
  settlement = library.settle(library.Losses([mill]), library.Program { contracts: [contract] })
  expect (settlement.recovery, settlement.reinstatement_premium) == (100, 30)
}

test "a caller can write a quota share on the gross loss" {
  (basis, recovery) = each((library.Basis.gross, 300), (library.Basis.net, 240))
  placement = [Line { reinsurer: "A", share: 100 }]
  first = library.QuotaShare { cession: 20, placement }
  second = library.QuotaShare { cession: 30, basis, placement }
  contracts = [
    library.Contract { name: "A", cover: :quota_share(first) },
    library.Contract { name: "G", cover: :quota_share(second) },
  ]

  mill = library.Building { id: "mill", region: :maule, occupancy: :industrial, loss: 1000 }
  settlement = library.settle(library.Losses([mill]), library.Program { contracts })
  expect settlement.contracts[1].recovery == recovery
}

test "a caller can build a surplus, read its cessions, and handle a missing sum insured" {
  lines = library.LineCount.of(4) else panic("it's above 0")
  retention = library.Retention.of(100) else panic("it's above 0")
  surplus = library.Surplus {
    retention,
    retention_by_occupancy: library.RetentionByOccupancy { industrial: 50 },
    layers: [library.SurplusLayer { lines, placement: [Line { reinsurer: "A", share: 80 }] }],
  }

  program = library.Program {
    contracts: [library.Contract { name: "S", cover: :surplus(surplus) }],
  }

  mill = library.Building { id: "mill", region: :maule, occupancy: :industrial, loss: 1000 }
  expect library.settle(library.Losses([mill]), program) fails library.MissingSumInsured {
    contract: "S",
    building: "mill",
  }

  losses = library.Losses([library.Building { ..mill, sum_insured: 2000 }])
  expect library.settle(losses, program).contracts[0].layers[0].cessions == [
    library.Cession {
      id: "mill",
      sum_insured: 2000,
      ceded: 200,
      subject_loss: 1000,
      layer_loss: 100,
      recovery: 80,
    },
  ]
}
