import random
import ./draws
import ./samples { house, layer, placed_with }

fn quota(name: Name, cession: Share, scope: Scope = Scope {}) -> Contract {
  Contract { name, scope, cover: :quota_share(QuotaShare { cession, placement: placed_with("A") }) }
}

test "with no contracts, the insurer keeps everything" {
  settlement = settle(Losses([house("a", 70)]), Program { contracts: [] })
  expect (settlement.loss, settlement.recovery, settlement.retained) == (70, 0, 70)
}

test "with no losses, nothing is paid" {
  expect settle(Losses([]), Program { contracts: [quota("all", 100)] }).recovery == 0
}

test "each contract applies to what the earlier ones left" {
  program = Program { contracts: [quota("first", 50), quota("second", 50)] }
  settlement = settle(Losses([house("a", 1000)]), program)
  expect settlement.contracts.map(outcome => outcome.subject_loss) == [1000, 500]
  expect settlement.contracts.map(outcome => outcome.recovery) == [500, 250]
  expect settlement.retained == 250
}

test "a contract leaves the buildings outside its scope alone" {
  losses = Losses([house("a", 100, :maule), house("b", 200, :biobio)])
  south = Scope { regions: Set.of([Region.biobio]) }
  settlement = settle(losses, Program { contracts: [quota("south", 75, south)] })
  expect settlement.contracts[0].subject_loss == 200
  expect settlement.retained_by_building == [100, 50]
}

test "the order of the contracts changes who pays" {
  losses = Losses([house("a", 1000)])
  risk = Contract { name: "risk", cover: :per_risk([layer(500, attachment: 400)]) }
  expect settle(losses, Program { contracts: [risk, quota("half", 50)] }).retained == 250
  expect settle(losses, Program { contracts: [quota("half", 50), risk] }).retained == 400
}

test "a loss outside the scope doesn't help to reach a catastrophe layer" {
  losses = Losses([house("a", 9000, :maule), house("b", 120, :biobio)])
  scope = Scope { regions: Set.of([Region.biobio]) }
  south = Contract { name: "south", scope, cover: :catastrophe([layer(500, attachment: 100)]) }
  expect settle(losses, Program { contracts: [south] }).retained_by_building == [9000, 100]
}

test "a later contract sees what was unplaced in an earlier one" {
  cover = Contract { name: "cat", cover: :catastrophe([layer(100, attachment: 0, placed: 60)]) }
  settlement = settle(Losses([house("a", 100)]), Program { contracts: [cover, quota("half", 50)] })
  expect settlement.contracts.map(outcome => outcome.recovery) == [60, 20]
}

test "a reinsurer's account adds up its lines on every contract" {
  shared_layer = Layer {
    attachment: 100,
    limit: 800,
    annual: AnnualTerms { premium: 80, reinstatements: [100], used: 0 },
    placement: [Line { reinsurer: "B", share: 50 }, Line { reinsurer: "A", share: 25 }],
  }

  contracts = [quota("half", 50), Contract { name: "cat", cover: :catastrophe([shared_layer]) }]
  settlement = settle(Losses([house("a", 1000)]), Program { contracts })
  expect settlement.reinsurers.keys() == ["A", "B"]
  expect settlement.reinsurers.get("A") == Account { recovery: 600, reinstatement_premium: 10 }
  expect settlement.reinsurers.get("B") == Account { recovery: 200, reinstatement_premium: 20 }
  expect (settlement.retained, settlement.reinstatement_premium) == (200, 30)
}

test "the largest amounts that are accepted settle exactly" {
  largest = Int.max_value()
  half = largest / 2
  top = Layer {
    attachment: 0,
    limit: half,
    annual: AnnualTerms { premium: largest, reinstatements: [100], used: 0 },
    placement: placed_with("A"),
  }

  cover: Cover = each(Cover.per_risk([top]), Cover.catastrophe([top]))
  out_of_reach = Contract { name: "high", cover: :per_risk([layer(largest, attachment: largest)]) }
  contracts = [out_of_reach, Contract { name: "wide", cover }, quota("rest", 100)]
  settlement = settle(Losses([house("a", largest - 1), house("b", 1)]), Program { contracts })
  expect settlement.retained == 0
  expect settlement.reinsurers.get("A")
    == Account { recovery: largest, reinstatement_premium: largest }
}

test "an aftershock starts from what the first earthquake used" {
  var used = 0, paid = List<Int>(), premiums = List<Int>()
  for _ in 0..4 {
    annual = AnnualTerms { premium: 50, reinstatements: [100], used }
    cover = Cover.catastrophe([Layer { ..layer(100, attachment: 10), annual }])
    program = Program { contracts: [Contract { name: "cat", cover }] }
    settlement = settle(Losses([house("a", 90)]), program)
    used = settlement.contracts[0].layers[0].annual?.used else panic("it has annual terms")
    paid.push(settlement.recovery)
    premiums.push(settlement.reinstatement_premium)
  }

  expect paid == [80, 80, 40, 0] and premiums == [40, 10, 0, 0]
}

test "any program settles any losses" (amounts: List<Pesos>, sum_insured: Pesos, program: Program) {
  buildings =
    List.filled_by(amounts.size, i => Building { ..house("b{i}", amounts[i]), sum_insured })
  losses = Losses(buildings) catch :total_too_large { return }
  settlement = settle(losses, program)
  expect settlement.recovery + settlement.retained == amounts.sum()
}

test "a quota share that comes first settles alike on either basis" (seed: u64, terms: QuotaShare) {
  var rng = random.new(seed)
  (losses, later) = if each(true, false) { draws.small(edit rng) } else { draws.large(edit rng) }
  scope = later.contracts.last()?.scope else Scope {}
  [net, gross] = Basis.all.map(basis => {
    first = Contract { name: "first", scope, cover: :quota_share(QuotaShare { ..terms, basis }) }
    Program { contracts: [first] + later.contracts }
  }) else panic("there are two")

  expected = settle(losses, net) catch refusal {
    expect settle(losses, gross) fails MissingSumInsured(actual) and actual == refusal
    return
  }

  expect settle(losses, gross) == expected
}

// Three equal buildings, for two layers that each have 10 pesos to divide among them.
fn on_three_buildings(cover: Cover) -> Settlement {
  buildings = ["a", "b", "c"].map(id => Building { ..house(id, 30), sum_insured: 30 })
  settle(Losses(buildings), Program { contracts: [Contract { name: "two layers", cover }] })
}

test "a per-risk cover is credited layer by layer, and a catastrophe cover all at once" {
  tower = [10, 20].map(attachment => Layer { ..layer(10, attachment), event_limit: 10 })
  (cover, kept) =
    each((Cover.per_risk(tower), [22, 24, 24]), (Cover.catastrophe(tower), [23, 23, 24]))
  settlement = on_three_buildings(cover)
  expect settlement.recovery == 20 and settlement.retained_by_building == kept
}

test "a surplus is credited layer by layer, and its cessions show the same spare pesos" {
  one_line = SurplusLayer { lines: 1, event_limit: 10, placement: placed_with("A") }
  settlement = on_three_buildings(:surplus(Surplus { retention: 10, layers: [one_line, one_line] }))
  expect settlement.recovery == 20 and settlement.retained_by_building == [22, 24, 24]
  expect settlement.contracts[0].layers.map(payout => payout.cessions.map(row => row.recovery))
    == [[4, 3, 3], [4, 3, 3]]
}
