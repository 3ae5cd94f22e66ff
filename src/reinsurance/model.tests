// Compares `settle` with a slow model, which walks through each loss a peso at a time. The model
// uses the library's input types, and none of its calculations.

import big
import random
import ./accounts { Account }
import ./annual { AnnualUse }
import ./contracts { Contract, MissingSumInsured, Outcome, Program }
import ./draws
import ./layers { Layer }
import ./losses { Building, Losses, Occupancy }
import ./money { Pesos }
import ./names { Name }
import ./payouts { Cession, Payment, Payout }
import ./placement { Line }
import ./quota_share { QuotaShare }
import ./samples { house }
import ./scope { Scope }
import ./surplus { Surplus }
import ./reinsurance { settle }

const hundred_percent = 100_000_000

// Real amounts are too large to walk, so for those each walk takes a stride. The small cases run
// both ways, which checks the strides.
type Pace = by_peso | by_stride

// The product of the factors over that of the divisors, rounded down, however large either is.
fn ratio(factors: [Int], divisors: [Int]) -> Int {
  division = product(factors).div_rem_floor(product(divisors)) else panic("no divisor is 0")
  division.quotient.to_int() else panic("every amount in a settlement fits")
}

fn product(factors: [Int]) -> big.Integer {
  var result = big.Integer.from_int(1)
  for factor in factors { result = result.mul_int(factor) }
  result
}

fn is_in_scope(scope: Scope, building: Building) -> Bool {
  (scope.regions?.has(building.region) else true)
    and (scope.occupancies?.has(building.occupancy) else true)
    and (scope.buildings?.has(building.id) else true)
    and not scope.excluded_buildings.has(building.id)
}

// Gives each peso to whoever is furthest below an exact share.
fn deal(amount: Int, weights: [Int], pace: Pace) -> List<Int> {
  total = weights.sum()
  var parts = List.filled(weights.size, 0)
  if pace == :by_stride and amount > 0 {
    parts = weights.map(weight => ratio([amount, weight], [total]))
  }

  for _ in 0..amount - parts.sum() {
    var best = 0
    for i in 0..weights.size {
      behind = i128(amount) * (weights[i] - weights[best]) - i128(parts[i] - parts[best]) * total
      if behind > 0 { best = i }
    }

    parts[best] += 1
  }

  parts
}

fn pesos_within(layer: Layer, loss: Int, pace: Pace) -> Int {
  if pace == :by_stride { return (loss - layer.attachment).clamp(0, layer.limit) }

  var count = 0
  for peso in 1..=loss {
    if layer.attachment < peso <= layer.attachment + layer.limit { count += 1 }
  }

  count
}

fn retention_of(terms: Surplus, building: Building) -> Int {
  listed = terms.retention_by_occupancy else return terms.retention
  in_order = [
    listed.residential,
    listed.commercial,
    listed.industrial,
    listed.agricultural,
    listed.public,
    listed.other,
  ]
  in_order[Occupancy.all.find(building.occupancy) else panic("it's one of them")]
    else terms.retention
}

// Pours a sum insured into the retention, and then into each layer until it's full.
fn sums_ceded(terms: Surplus, building: Building, sum_insured: Int, pace: Pace) -> List<Int> {
  retention = retention_of(terms, building)
  var rest = sum_insured - retention, ceded = List.filled(terms.layers.size, 0), k = 0
  while rest > 0 and k < ceded.size {
    room = i128(terms.layers[k].lines) * retention - ceded[k]
    step = if pace == :by_peso { 1 } else { Int(min(room, rest)) }
    ceded[k] += step
    rest -= step
    if step == room { k += 1 }
  }

  ceded
}

data Borne { loss: Int, annual: AnnualUse? = none }

fn bear(layer: Layer, demand: Int, pace: Pace) -> Borne {
  wanted = if layer.event_limit is some(limit) and limit < demand { limit } else { demand }
  terms = layer.annual else return Borne { loss: wanted }
  var used: Int = terms.used, restored = List.filled(terms.reinstatements.size, 0)
  while used - terms.used < wanted {
    turn = used / layer.limit
    if turn > restored.size { break }
    stride = min(wanted - (used - terms.used), layer.limit - used % layer.limit)
    step = if pace == :by_peso { 1 } else { stride }
    if turn < restored.size { restored[turn] += step }
    used += step
  }

  var premium = 0
  for turn, rate in terms.reinstatements {
    premium += ratio([terms.premium, rate.units, restored[turn]], [layer.limit, hundred_percent])
  }

  remaining = layer.limit * (restored.size + 1) - used
  annual = AnnualUse { used, remaining, restored: restored.sum(), premium }
  Borne { loss: used - terms.used, annual }
}

// A Payout's fields, since only its own module can build one.
data LayerEntry {
  loss: Int,
  recovery: Int,
  unplaced: Int,
  reinstatement_premium: Int,
  payments: List<Payment>,
  annual: AnnualUse?,
  cessions: List<Cession> = [],
}

data ContractEntry { name: Text, subject_loss: Int, recovery: Int, layers: List<LayerEntry> }

fn layer_entry(payout: Payout) -> LayerEntry {
  LayerEntry {
    loss: payout.loss,
    recovery: payout.recovery,
    unplaced: payout.unplaced,
    reinstatement_premium: payout.reinstatement_premium,
    payments: payout.payments,
    annual: payout.annual,
    cessions: payout.cessions,
  }
}

fn contract_entry(outcome: Outcome) -> ContractEntry {
  ContractEntry {
    name: outcome.contract,
    subject_loss: outcome.subject_loss,
    recovery: outcome.recovery,
    layers: outcome.layers.map(layer_entry),
  }
}

data Books {
  pace: Pace,
  left: List<Int>,
  sums: List<Int?>,
  contracts: List<ContractEntry> = [],
  accounts: Map<Name, Account> = Map(),
}

// Enters a layer under the latest contract, and returns what its reinsurers pay.
fn Books.charge(edit self, borne: Borne, lines: [Line]) -> Int {
  weights = lines.map(line => line.share.units)
  recovery = ratio([borne.loss, weights.sum()], [hundred_percent])
  premium = ratio([borne.annual?.premium else 0, weights.sum()], [hundred_percent])
  (recoveries, premiums) = (deal(recovery, weights, @pace), deal(premium, weights, @pace))

  var payments = List<Payment>()
  for i, line in lines {
    before = @accounts.get(line.reinsurer) else Account {}
    @accounts[line.reinsurer] = Account {
      recovery: before.recovery + recoveries[i],
      reinstatement_premium: before.reinstatement_premium + premiums[i],
    }

    payments.push(Payment {
      reinsurer: line.reinsurer,
      share: line.share,
      recovery: recoveries[i],
      reinstatement_premium: premiums[i],
    })
  }

  edit contract = @contracts[@contracts.size - 1]
  contract.recovery += recovery
  contract.layers.push(LayerEntry {
    loss: borne.loss,
    recovery,
    unplaced: borne.loss - recovery,
    reinstatement_premium: premium,
    payments,
    annual: borne.annual,
  })

  recovery
}

fn Books.credit(edit self, amount: Int, weights: [Int]) {
  for i, part in deal(amount, weights, @pace) { @left[i] -= part }
}

// The loss, less the insurer's own percentage of it rounded down.
fn cession_up(terms: QuotaShare, loss: Int) -> Int {
  loss - ratio([loss, hundred_percent - terms.cession.units], [hundred_percent])
}

// A whole number of pesos is below a cession just if it's below that cession rounded up.
fn short_count(terms: QuotaShare, original: [Int], left: [Int]) -> Int {
  var count = 0
  for i, loss in original {
    if left[i] < cession_up(terms, loss) { count += 1 }
  }

  count
}

fn Books.apply_quota_share(
  edit self,
  terms: QuotaShare,
  scope: Scope,
  buildings: [Building],
  seen: [Int],
) {
  is_gross = terms.basis is some(:gross)
  var weights = copy seen
  for i, building in buildings {
    if is_gross and is_in_scope(scope, building) { weights[i] = building.loss }
  }

  var loss = ratio([weights.sum(), terms.cession.units], [hundred_percent])
  if terms.event_limit is some(limit) and limit < loss { loss = limit }
  if is_gross and short_count(terms, weights, seen) > 0 {
    weights = List.filled_by(seen.size, i => min(cession_up(terms, weights[i]), seen[i]))
    if weights.sum() < loss { loss = weights.sum() }
  }

  paid = @charge(Borne { loss }, terms.placement)
  @credit(paid, weights)

  for i, building in buildings {
    if not is_in_scope(scope, building) { continue }
    original = building.sum_insured else continue
    sum = @sums[i] else continue
    factors = [
      if is_gross { Int(original) } else { sum },
      terms.cession.units,
      placed(terms.placement),
    ]
    @take_off(i, min(ratio(factors, [hundred_percent, hundred_percent]), sum))
  }
}

fn Books.apply_surplus(
  edit self,
  terms: Surplus,
  scope: Scope,
  buildings: [Building],
  seen: [Int],
) {
  before = copy @sums
  for k, layer in terms.layers {
    var cessions = List<Cession>(), within = List.filled(buildings.size, 0)
    for i, building in buildings {
      if not is_in_scope(scope, building) { continue }
      sum = before[i] else continue
      ceded = sums_ceded(terms, building, sum, @pace)[k]
      if ceded == 0 { continue }
      within[i] = ratio([min(seen[i], sum), ceded], [sum])
      cessions.push(Cession {
        id: building.id,
        sum_insured: sum,
        ceded,
        subject_loss: seen[i],
        layer_loss: within[i],
        recovery: 0,
      })

      @take_off(i, ratio([ceded, placed(layer.placement)], [hundred_percent]))
    }

    total = within.sum()
    loss = if layer.event_limit is some(limit) and limit < total { limit } else { total }
    paid = @charge(Borne { loss }, layer.placement)
    @credit(paid, within)

    cessions.retain(row => row.layer_loss > 0)
    for j, part in deal(paid, cessions.map(row => Int(row.layer_loss)), @pace) {
      cessions[j].recovery = part
    }

    @contracts[@contracts.size - 1].layers[k].cessions = cessions
  }
}

fn placed(lines: [Line]) -> Int { lines.sum(line => line.share.units) }

fn Books.take_off(edit self, i: Int, amount: Int) { @sums[i] = @sums[i].map(sum => sum - amount) }

fn Books.apply(edit self, contract: Contract, buildings: [Building]) {
  var seen = copy @left
  for i, building in buildings {
    if not is_in_scope(contract.scope, building) { seen[i] = 0 }
  }

  @contracts.push(ContractEntry {
    name: contract.name,
    subject_loss: seen.sum(),
    recovery: 0,
    layers: [],
  })

  match contract.cover {
    :quota_share(terms) => @apply_quota_share(terms, contract.scope, buildings, seen)
    :surplus(terms) => @apply_surplus(terms, contract.scope, buildings, seen)
    :per_risk(tower) => for layer in tower {
      within = seen.map(loss => pesos_within(layer, loss, @pace))
      paid = @charge(bear(layer, within.sum(), @pace), layer.placement)
      @credit(paid, within)
    }
    :catastrophe(tower) => {
      var paid = 0
      for layer in tower {
        within = pesos_within(layer, seen.sum(), @pace)
        paid += @charge(bear(layer, within, @pace), layer.placement)
      }

      @credit(paid, seen)
    }
  }
}

fn refusals(losses: Losses, program: Program) -> List<MissingSumInsured> {
  unknown = losses.buildings.filter(building => building.sum_insured is none and building.loss != 0)
  program.contracts.filter(contract => contract.cover is :surplus(_)).flat_map(contract => {
    unknown
      .filter(building => is_in_scope(contract.scope, building))
      .map(building => MissingSumInsured { contract: contract.name, building: building.id })
  })
}

// Compares every field of the settlement, or else the refusal.
fn expect_as_modeled(losses: Losses, program: Program, pace: Pace) {
  if refusals(losses, program).first() is some(first) {
    expect settle(losses, program) fails MissingSumInsured(actual) and actual == first
    return
  }

  var books = Books {
    pace,
    left: losses.buildings.map(building => Int(building.loss)),
    sums: losses.buildings.map(building => building.sum_insured.map(sum => Int(sum))),
  }

  loss = books.left.sum()
  for contract in program.contracts { books.apply(contract, losses.buildings) }

  actual = settle(losses, program)
  expect actual.contracts.map(contract_entry) == books.contracts
  expect actual.retained_by_building == books.left
  expect actual.reinsurers == books.accounts and actual.reinsurers.keys() == books.accounts.keys()

  accounts = books.accounts.values()
  expect actual.loss == loss and actual.retained == books.left.sum()
  expect actual.recovery == accounts.sum(account => account.recovery)
  expect actual.reinstatement_premium == accounts.sum(account => account.reinstatement_premium)
}

// The inputs are small, so that thresholds, limits and ties are often met.
test "a small settlement matches the model, peso by peso" (seed: u64) {
  var rng = random.new(seed)
  (losses, program) = draws.small(edit rng)
  expect_as_modeled(losses, program, :by_peso)
  expect_as_modeled(losses, program, :by_stride)
}

test "a gross quota share that runs short matches the model" (seed: u64) {
  var rng = random.new(seed)
  (losses, program) = draws.short(edit rng)
  expect_as_modeled(losses, program, :by_peso)
}

test "a long program with amounts of any size matches the model" (seed: u64) {
  var rng = random.new(seed)
  (losses, program) = draws.large(edit rng)
  expect_as_modeled(losses, program, :by_stride)
}

// Generated values lean toward the ends of their ranges, where the draws seldom land.
test "extreme terms match the model" (amounts: List<(Pesos, Pesos)>, program: Program) {
  buildings = List.filled_by(amounts.size, i => {
    (loss, sum_insured) = amounts[i]
    Building { ..house("b{i}", loss), sum_insured }
  })

  losses = Losses(buildings) catch :total_too_large { return }
  expect_as_modeled(losses, program, :by_stride)
}

// A comparison shows little if the earlier contracts leave the later ones nothing.
test "the large draws reach late contracts, large payments and premiums" {
  var rng = random.new(1), late = List<Outcome>()
  for _ in 0..50 {
    (losses, program) = draws.large(edit rng)
    outcomes = (settle(losses, program) catch _ { continue }).contracts
    if outcomes.size > 10 { late.extend(outcomes[10..]) }
  }

  expect late.count(outcome => outcome.recovery > 0) > late.size / 3
  payouts = late.flat_map(outcome => outcome.layers)
  expect payouts.any(payout => payout.recovery > 1 << 40)
  expect payouts.any(payout => payout.reinstatement_premium > 1 << 40)
}

test "the small draws reach refusals, and surpluses that pay after another proportional cover" {
  var rng = random.new(1), refused = 0, paid_later = 0
  for _ in 0..500 {
    (losses, program) = draws.small(edit rng)
    settlement = settle(losses, program) catch _ {
      refused += 1
      continue
    }

    paying = program.contracts.filter(contract => {
      contract.cover is :quota_share(_) | :surplus(_)
        and settlement.contracts.any(each => each.contract == contract.name and each.recovery > 0)
    })

    if paying.size > 1 and paying[1].cover is :surplus(_) { paid_later += 1 }
  }

  expect 10 < refused < 50 and paid_later > 10
}

test "the short draws reach gross quota shares that run short, in all or on one building" {
  var rng = random.new(1), short_in_all = 0, short_on_one = 0
  for _ in 0..500 {
    (losses, program) = draws.short(edit rng)
    left = settle(losses, Program { contracts: program.contracts[..1] }).retained_by_building
    outcome = settle(losses, Program { contracts: program.contracts[..2] }).contracts[1]
    original = losses.buildings.map(building => {
      if is_in_scope(program.contracts[1].scope, building) { Int(building.loss) } else { 0 }
    })

    :quota_share(terms) = program.contracts[1].cover else panic("the draw puts one second")
    if outcome.layers[0].loss == outcome.subject_loss {
      if 0 < outcome.subject_loss < original.sum() { short_in_all += 1 }
    } else if short_count(terms, original, left) > 0 {
      short_on_one += 1
    }
  }

  expect short_in_all > 10 and short_on_one > 10
}
