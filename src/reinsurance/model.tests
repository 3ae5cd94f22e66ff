// Compares `settle` with a slow model, which walks through each loss a peso at a time. The model
// uses the library's input types, and none of its calculations.

import random
import ./accounts { Account }
import ./annual { AnnualTerms, AnnualUse, Rate }
import ./contracts { Contract, Cover, Outcome, Program }
import ./layers { Layer }
import ./losses { Building, Losses, Occupancy, Region }
import ./money { Pesos, Share }
import ./names { Name }
import ./payouts { Payment, Payout }
import ./placement { Line }
import ./quota_share { QuotaShare }
import ./scope { Scope }
import ./reinsurance { settle }

const hundred_percent = 100_000_000
const regions: [Region] = [:maule, :biobio]
const occupancies: [Occupancy] = [:residential, :industrial]
const reinsurers: [Str] = ["A", "B", "C"]
const shares: [Share] = [10, 25, 33.333333, 50, 100]
const rates: [Rate] = [0, 37.5, 100, 150]

// The inputs are small, so that thresholds, limits and ties are often met.
fn draw_scope(edit rng: random.Rng) -> Scope {
  var scope = Scope {}
  if rng.below(4) == 0 { scope.regions = Set.of([regions[rng.below(2)]]) }
  if rng.below(4) == 0 { scope.occupancies = Set.of([occupancies[rng.below(2)]]) }
  if rng.below(6) == 0 {
    scope.buildings = Set<Name>.of(["b{rng.below(3)}", "b{rng.below(8)}"])
  }

  if rng.below(6) == 0 { scope.excluded_buildings.add("b{rng.below(4)}") }
  scope
}

fn draw_lines(edit rng: random.Rng) -> List<Line> {
  var lines = List<Line>(), placed = 0
  for _ in 0..rng.below(5) {
    share = shares[rng.below(shares.size)]
    if placed + share.units > hundred_percent { continue }
    placed += share.units
    lines.push(Line { reinsurer: reinsurers[rng.below(3)], share })
  }

  lines
}

fn draw_tower(edit rng: random.Rng) -> List<Layer> {
  var tower = List<Layer>(), top = 0
  for _ in 0..rng.below(4) {
    attachment = top + rng.below(2) * rng.below(30)
    limit = 1 + rng.below(30)
    top = attachment + limit
    reinstatements = List.filled_by(rng.below(4), _ => rates[rng.below(rates.size)])
    used = rng.below(limit * (reinstatements.size + 1) + 1)
    annual = AnnualTerms { premium: rng.below(200), reinstatements, used }
    tower.push(Layer {
      attachment,
      limit,
      event_limit: if rng.below(3) == 0 { rng.below(50) } else { none },
      annual: if rng.below(4) == 0 { none } else { annual },
      placement: draw_lines(edit rng),
    })
  }

  tower
}

fn draw_cover(edit rng: random.Rng) -> Cover {
  match rng.below(3) {
    0 => :per_risk(draw_tower(edit rng))
    1 => :catastrophe(draw_tower(edit rng))
    else => :quota_share(QuotaShare {
      cession: shares[rng.below(shares.size)],
      event_limit: if rng.below(3) == 0 { rng.below(50) } else { none },
      placement: draw_lines(edit rng),
    })
  }
}

fn is_in_scope(scope: Scope, building: Building) -> Bool {
  (scope.regions?.has(building.region) else true)
    and (scope.occupancies?.has(building.occupancy) else true)
    and (scope.buildings?.has(building.id) else true)
    and not scope.excluded_buildings.has(building.id)
}

// Gives each peso to whoever is furthest below an exact share.
fn deal(amount: Int, weights: [Int]) -> List<Int> {
  var parts = List.filled(weights.size, 0)
  for _ in 0..amount {
    var best = 0
    for i in 0..weights.size {
      behind = amount * (weights[i] - weights[best]) - (parts[i] - parts[best]) * weights.sum()
      if behind > 0 { best = i }
    }

    parts[best] += 1
  }

  parts
}

fn pesos_within(layer: Layer, loss: Int) -> Int {
  var count = 0
  for peso in 1..=loss {
    if layer.attachment < peso <= layer.attachment + layer.limit { count += 1 }
  }

  count
}

data Borne { loss: Int, annual: AnnualUse? = none }

fn bear(layer: Layer, demand: Int) -> Borne {
  wanted = if layer.event_limit is some(limit) and limit < demand { limit } else { demand }
  terms = layer.annual else return Borne { loss: wanted }
  var used: Int = terms.used, restored = List.filled(terms.reinstatements.size, 0)
  for _ in 0..wanted {
    turn = used / layer.limit
    if turn > restored.size { break }
    if turn < restored.size { restored[turn] += 1 }
    used += 1
  }

  var premium = 0
  for turn, rate in terms.reinstatements {
    premium += terms.premium * rate.units * restored[turn] / (layer.limit * hundred_percent)
  }

  remaining = layer.limit * (restored.size + 1) - used
  annual = AnnualUse { used, remaining, restored: restored.sum(), premium }
  Borne { loss: used - terms.used, annual }
}

// A Payout's fields, since only its own module can build one.
data LayerEntry {
  loss: Int,
  recovery: Int,
  unplaced: Int,
  reinstatement_premium: Int,
  payments: List<Payment>,
  annual: AnnualUse?,
}

data ContractEntry { name: Text, subject_loss: Int, recovery: Int, layers: List<LayerEntry> }

fn layer_entry(payout: Payout) -> LayerEntry {
  LayerEntry {
    loss: payout.loss,
    recovery: payout.recovery,
    unplaced: payout.unplaced,
    reinstatement_premium: payout.reinstatement_premium,
    payments: payout.payments,
    annual: payout.annual,
  }
}

fn contract_entry(outcome: Outcome) -> ContractEntry {
  ContractEntry {
    name: outcome.contract,
    subject_loss: outcome.subject_loss,
    recovery: outcome.recovery,
    layers: outcome.layers.map(layer_entry),
  }
}

data Books {
  left: List<Int>,
  contracts: List<ContractEntry> = [],
  accounts: Map<Name, Account> = Map(),
}

// Enters a layer under the latest contract, and returns what its reinsurers pay.
fn Books.charge(edit self, borne: Borne, lines: [Line]) -> Int {
  weights = lines.map(line => line.share.units)
  recovery = borne.loss * weights.sum() / hundred_percent
  premium = (borne.annual?.premium else 0) * weights.sum() / hundred_percent
  (recoveries, premiums) = (deal(recovery, weights), deal(premium, weights))

  var payments = List<Payment>()
  for i, line in lines {
    before = @accounts.get(line.reinsurer) else Account {}
    @accounts[line.reinsurer] = Account {
      recovery: before.recovery + recoveries[i],
      reinstatement_premium: before.reinstatement_premium + premiums[i],
    }

    payments.push(Payment {
      reinsurer: line.reinsurer,
      share: line.share,
      recovery: recoveries[i],
      reinstatement_premium: premiums[i],
    })
  }

  edit contract = @contracts[@contracts.size - 1]
  contract.recovery += recovery
  contract.layers.push(LayerEntry {
    loss: borne.loss,
    recovery,
    unplaced: borne.loss - recovery,
    reinstatement_premium: premium,
    payments,
    annual: borne.annual,
  })

  recovery
}

fn Books.credit(edit self, amount: Int, weights: [Int]) {
  for i, part in deal(amount, weights) { @left[i] -= part }
}

fn Books.apply(edit self, contract: Contract, buildings: [Building]) {
  var seen = copy @left
  for i, building in buildings {
    if not is_in_scope(contract.scope, building) { seen[i] = 0 }
  }

  @contracts.push(ContractEntry {
    name: contract.name,
    subject_loss: seen.sum(),
    recovery: 0,
    layers: [],
  })

  match contract.cover {
    :quota_share(terms) => {
      ceded = seen.sum() * terms.cession.units / hundred_percent
      loss = if terms.event_limit is some(limit) and limit < ceded { limit } else { ceded }
      paid = @charge(Borne { loss }, terms.placement)
      @credit(paid, seen)
    }
    :per_risk(tower) => for layer in tower {
      within = seen.map(loss => pesos_within(layer, loss))
      paid = @charge(bear(layer, within.sum()), layer.placement)
      @credit(paid, within)
    }
    :catastrophe(tower) => {
      var paid = 0
      for layer in tower {
        paid += @charge(bear(layer, pesos_within(layer, seen.sum())), layer.placement)
      }

      @credit(paid, seen)
    }
  }
}

// Compares every field of the settlement.
fn expect_as_modeled(losses: Losses, program: Program) {
  var books = Books { left: losses.buildings.map(building => Int(building.loss)) }
  loss = books.left.sum()
  for contract in program.contracts { books.apply(contract, losses.buildings) }

  actual = settle(losses, program)
  expect actual.contracts.map(contract_entry) == books.contracts
  expect actual.retained_by_building == books.left
  expect actual.reinsurers == books.accounts and actual.reinsurers.keys() == books.accounts.keys()

  accounts = books.accounts.values()
  expect actual.loss == loss and actual.retained == books.left.sum()
  expect actual.recovery == accounts.sum(account => account.recovery)
  expect actual.reinstatement_premium == accounts.sum(account => account.reinstatement_premium)
}

test "a settlement matches the model" (seed: u64) {
  var rng = random.new(seed)
  buildings = List.filled_by(rng.below(8), i => Building {
    id: "b{i}",
    region: regions[rng.below(2)],
    occupancy: occupancies[rng.below(2)],
    loss: rng.below(100),
  })

  contracts = List.filled_by(rng.below(6), i => Contract {
    name: "c{i}",
    scope: draw_scope(edit rng),
    cover: draw_cover(edit rng),
  })

  expect_as_modeled(Losses(buildings), Program { contracts })
}
