// A contract, and the ordered set of them that an insurer has bought.

import json { Json }
import ./excess
import ./layers { Tower }
import ./losses { Building }
import ./money { Pesos, whole }
import ./names { Name, repeated_name }
import ./payouts { Payout, Response, is_spread_by_loss }
import ./quota_share { QuotaShare }
import ./scope { Scope }
import ./surplus { Surplus }

pub type Cover =
  | quota_share(QuotaShare)  // A percentage of the loss.
  | surplus(Surplus)         // A percentage for each building, set by its sum insured.
  | per_risk(Tower)          // Each building's loss above a threshold.
  | catastrophe(Tower)       // A slice of the earthquake's total.

pub data Contract { name: Name, scope: Scope = Scope {}, cover: Cover }

// The contracts, in the order that they apply.
pub data Program { contracts: List<Contract> }
  where repeated_name(contracts, contract => contract.name) is none, "two contracts have one name",
    premiums_fit(contracts), "the reinstatement premiums could add up to too much to hold"

pub Program is Json

// The most that it could charge to restore cover.
pub spec fn Cover.full_price(self) -> Int {
  claim result >= 0

  match self {
    :quota_share(_) | :surplus(_) => 0
    :per_risk(tower) | :catastrophe(tower) => tower.sum(layer => layer.full_price())
  }
}

// If this is true, then no premium overflows, and nor does a total of them, whatever the losses.
fn premiums_fit(contracts: [Contract]) -> Bool {
  claim result == (contracts.sum(contract => contract.cover.full_price()) <= Int.max_value())

  var total = 0
  for at, contract in contracts {
    invariant total == contracts[..at].sum(done => done.cover.full_price())

    (:per_risk(tower) | :catastrophe(tower)) = contract.cover else continue
    prove contract.cover.full_price() == tower.sum(layer => layer.full_price())
    spec earlier = total
    for k, layer in tower {
      invariant total == earlier + tower[..k].sum(done => done.full_price())

      terms = layer.annual else continue
      most = terms.most_premium() else return false
      total = total.checked_add(most) else return false
    }
  }

  true
}

pub data Outcome {
  contract: Name,
  subject_loss: Pesos,  // What earlier contracts left of the losses within this one's scope.
  recovery: Pesos,
  layers: List<Payout>,
}

// Each building's loss before any contract, which is nothing if it's out of scope.
spec fn original_losses(scope: Scope, buildings: [Building]) -> [Int] {
  buildings.map(building => if scope.covers(building) { Int(building.loss) } else { 0 })
}

// The payouts are what the cover's terms call for, given each building's sum insured and loss.
pub spec fn Cover.owes(
  self,
  scope: Scope,
  buildings: [Building],
  sums: [Int],
  losses: [Int],
  payouts: [Payout],
) -> Bool {
  match self {
    :quota_share(terms) if terms.basis == :gross => {
      original = original_losses(scope, buildings)
      payouts.size == 1
        and terms.owes(original.sum(), terms.weights(original, losses).sum(), payouts[0])
    }
    :quota_share(terms) => payouts.size == 1 and terms.owes(losses.sum(), losses.sum(), payouts[0])
    :surplus(terms) => payouts.size == terms.layers.size
      and every k, payout in payouts { terms.owes(k, buildings, sums, losses, payout) }
    :per_risk(tower) => payouts.size == tower.size and every k, layer in tower {
      layer.owes(excess.per_risk_demand(layer, losses), payouts[k])
    }
    :catastrophe(tower) => payouts.size == tower.size and every k, layer in tower {
      layer.owes(excess.catastrophe_demand(layer, losses), payouts[k])
    }
  }
}

// Whatever the losses were, no layer is past its limit, each is shared as it was placed, and each
// charges just for what it restores.
pub spec fn Cover.allows(self, payouts: [Payout]) -> Bool {
  match self {
    :quota_share(terms) => payouts.size == 1 and terms.allows(payouts[0])
    :surplus(terms) => payouts.size == terms.layers.size
      and every k, layer in terms.layers { layer.allows(payouts[k]) }
    :per_risk(tower) => payouts.size == tower.size
      and every k, layer in tower { layer.allows(payouts[k]) }
    :catastrophe(tower) => payouts.size == tower.size
      and every k, layer in tower { layer.allows(payouts[k]) and payouts[k].loss <= layer.limit }
  }
}

// What the payouts recover is credited to the buildings whose losses called for it.
pub spec fn Cover.spreads(
  self,
  credits: [Int],
  scope: Scope,
  buildings: [Building],
  sums: [Int],
  losses: [Int],
  payouts: [Payout],
) -> Bool {
  match self {
    :quota_share(terms) if terms.basis == :gross => {
      is_spread_by_loss(credits, terms.weights(original_losses(scope, buildings), losses), payouts)
    }
    :quota_share(_) | :catastrophe(_) => is_spread_by_loss(credits, losses, payouts)
    :surplus(terms) => terms.spreads(credits, buildings, sums, losses, payouts)
    :per_risk(tower) => excess.is_spread_by_layer(credits, losses, tower, payouts)
  }
}

// Whatever earlier contracts paid, a quota share pays no more for a building than its cession of
// that building's original loss, rounded up.
pub spec fn Cover.keeps_to_cession(self, credits: [Int], buildings: [Building]) -> Bool {
  :quota_share(terms) = self else return true
  credits.size == buildings.size and every i, building in buildings {
    (credits[i] - 1) * whole < building.loss * terms.cession.units
  }
}

fn Cover.respond(
  self,
  scope: Scope,
  buildings: [Building],
  sums: [Int],
  losses: [Int],
) -> Response {
  proved require buildings.size == sums.size == losses.size and every sum in sums { sum >= 0 }
  proved require every i in 0..losses.size {
    0 <= losses[i] <= original_losses(scope, buildings)[i]
  }

  proved require losses.sum() <= Int.max_value()
  proved require buildings.sum(building => building.loss) <= Int.max_value()
  proved require @full_price() <= Int.max_value()
  claim never panics
  claim result.layers.sum(payout => payout.reinstatement_premium) <= @full_price()
  claim result.fits(losses)
    and @owes(scope, buildings, sums, losses, result.layers)
    and @allows(result.layers)
  claim @spreads(result.by_building, scope, buildings, sums, losses, result.layers)
  claim @keeps_to_cession(result.by_building, buildings)
  claim every payout in result.layers { payout.charges_only_for_use() }

  match self {
    :quota_share(terms) if terms.basis == :gross => {
      original =
        buildings.map(building => if scope.covers(building) { Int(building.loss) } else { 0 })
      prove original.sum() <= buildings.sum(building => building.loss)
      terms.respond(original, losses)
    }
    :quota_share(terms) => terms.respond(losses, losses)
    :surplus(terms) => terms.respond(buildings, sums, losses)
    :per_risk(tower) => excess.per_risk(tower, losses)
    :catastrophe(tower) => excess.catastrophe(tower, losses)
  }
}

// Each building's loss as this contract sees it, which is nothing if it's out of scope.
spec fn Contract.sees(self, buildings: [Building], left: [Int]) -> [Int] {
  range_list(0, min(buildings.size, left.size))
    .map(i => if @scope.covers(buildings[i]) { left[i] } else { 0 })
}

// Given what's left of each building's sum insured, and of its loss `before` it, this contract pays
// all that it owes, and leaves the rest `after` it.
pub spec fn Contract.settles(
  self,
  buildings: [Building],
  sums: [Int],
  before: [Int],
  outcome: Outcome,
  after: [Int],
) -> Bool {
  if before.size != buildings.size or after.size != buildings.size { return false }
  losses = @sees(buildings, before)
  credits = range_list(0, buildings.size).map(i => before[i] - after[i])
  outcome.contract == @name
    and outcome.subject_loss == losses.sum()
    and outcome.recovery == before.sum() - after.sum()
    and (every i in 0..buildings.size { 0 <= credits[i] <= losses[i] })
    and @cover.owes(@scope, buildings, sums, losses, outcome.layers)
    and @cover.spreads(credits, @scope, buildings, sums, losses, outcome.layers)
    and @cover.keeps_to_cession(credits, buildings)
}

internal fn Contract.subject_losses(self, buildings: [Building], left: [Int]) -> List<Int> {
  proved require left.size == buildings.size
  claim result.size == left.size
  claim every i in 0..left.size {
    result[i] == if @scope.covers(buildings[i]) { left[i] } else { 0 }
  }

  List.filled_by(left.size, i => if @scope.covers(buildings[i]) { left[i] } else { 0 })
}

// Takes what this contract pays out of `left`, which is what remains of each building's loss.
internal fn Contract.apply(
  self,
  buildings: [Building],
  sums: [Int],
  edit left: List<Int>,
) -> Outcome {
  proved require sums.size == buildings.size and every sum in sums { sum >= 0 }
  proved require left.size == buildings.size
  proved require every i in 0..left.size { 0 <= left[i] <= buildings[i].loss }
  proved require buildings.sum(building => building.loss) <= Int.max_value()
  proved require left.sum() <= Int.max_value() and @cover.full_price() <= Int.max_value()
  claim never panics
  claim result.layers.sum(payout => payout.reinstatement_premium) <= @cover.full_price()
  claim left.size == buildings.size and every i in 0..left.size { 0 <= left[i] <= (old left)[i] }
  claim every i in 0..left.size { @scope.covers(buildings[i]) or left[i] == (old left)[i] }
  claim left.sum() + result.recovery == (old left).sum()
  claim result.recovery == result.layers.sum(layer => layer.recovery)
  claim result.subject_loss == @subject_losses(buildings, old left).sum()
  claim result.subject_loss <= (old left).sum()
  claim if buildings.all(building => @scope.covers(building)) {
    result.subject_loss == (old left).sum()
  }

  claim result.recovery + result.layers.sum(layer => layer.unplaced) <= result.subject_loss
  claim @cover.owes(@scope, buildings, sums, @subject_losses(buildings, old left), result.layers)
  claim @cover.allows(result.layers)
  claim @settles(buildings, sums, old left, result, left)
  claim every payout in result.layers { payout.charges_only_for_use() }

  losses = @subject_losses(buildings, left)
  prove every i in 0..losses.size { 0 <= losses[i] <= left[i] }
  prove losses.sum() <= left.sum()
  Response { layers, by_building } = @cover.respond(@scope, buildings, sums, losses)
  for i, recovery in by_building { left[i] -= recovery }
  prove losses == @sees(buildings, old left)
  prove by_building == range_list(0, buildings.size).map(i => (old left)[i] - left[i])

  Outcome { contract: @name, subject_loss: losses.sum(), recovery: by_building.sum(), layers }
}

// Takes what this contract was ceded out of `sums`, which is what remains of each sum insured.
internal fn Contract.take_off(self, buildings: [Building], edit sums: List<Int>) {
  proved require sums.size == buildings.size and every sum in sums { sum >= 0 }
  claim never panics
  claim sums.size == buildings.size and every i, building in buildings {
    sums[i] >= 0 and sums[i] == @leaves(building, (old sums)[i])
  }

  for i, building in buildings {
    if @scope.covers(building) { sums[i] = @cover.sum_left(building, sums[i]) }
  }
}

fn Cover.sum_left(self, building: Building, sum_insured: Pesos) -> Pesos {
  claim never panics
  claim result == sum_insured - @placed_sum(building, sum_insured)

  match self {
    :quota_share(terms) => terms.sum_left(building.sum_insured else 0, sum_insured)
    :surplus(terms) => terms.sum_left(building.occupancy, sum_insured)
    :per_risk(_) | :catastrophe(_) => sum_insured
  }
}

// How much of a sum insured the cover was ceded and has placed. No event limit changes that.
spec fn Cover.placed_sum(self, building: Building, sum_insured: Int) -> Int {
  match self {
    :quota_share(terms) => terms.placed_sum(building.sum_insured else 0, sum_insured)
    :surplus(terms) => terms.placed_sum(building.occupancy, sum_insured)
    :per_risk(_) | :catastrophe(_) => 0
  }
}

// What this contract leaves of a building's sum insured.
spec fn Contract.leaves(self, building: Building, sum_insured: Int) -> Int {
  if not @scope.covers(building) { return sum_insured }
  sum_insured - @cover.placed_sum(building, sum_insured)
}

// What these contracts leave of it, one after another.
spec fn sum_after(contracts: [Contract], building: Building) -> Int {
  last = contracts.last() else return building.sum_insured else 0
  last.leaves(building, sum_after(contracts[..contracts.size - 1], building))
}

pub spec fn sums_after(contracts: [Contract], buildings: [Building]) -> [Int] {
  buildings.map(building => sum_after(contracts, building))
}

// A surplus can't tell its part of a building's loss without the sum insured.
pub data MissingSumInsured { contract: Name, building: Name }

MissingSumInsured is Shown {
  fn text(self) -> Text {
    "the building {@building} has a loss and no sum insured, which the surplus {@contract} needs"
  }
}

pub spec fn Contract.lacks_sum_of(self, building: Building) -> Bool {
  @cover is :surplus(_)
    and @scope.covers(building)
    and building.loss > 0
    and building.sum_insured is none
}

// It names the first contract that lacks a sum insured, and that contract's first such building.
pub spec fn MissingSumInsured.is_first(self, contracts: [Contract], buildings: [Building]) -> Bool {
  contract = contracts.first_where(each => buildings.any(building => each.lacks_sum_of(building)))
    else return false
  building = buildings.first_where(each => contract.lacks_sum_of(each)) else return false
  @contract == contract.name and @building == building.id
}

internal fn Program.missing_sum_insured(self, buildings: [Building]) -> MissingSumInsured? {
  claim (result is not none)
    == @contracts.any(contract => buildings.any(building => contract.lacks_sum_of(building)))
  claim if result is some(missing) { missing.is_first(@contracts, buildings) }

  for contract in @contracts {
    if contract.cover is not :surplus(_) { continue }
    for building in buildings {
      if building.sum_insured is none and building.loss > 0 and contract.scope.covers(building) {
        return MissingSumInsured { contract: contract.name, building: building.id }
      }
    }
  }

  none
}

// What's left of each building's loss at the start, and then after each contract.
pub spec data Trail { left: List<List<Int>> }

// The trail leads from the original losses to `retained`. Each contract along it is handed just
// what the one before it left, and pays all that it owes on that.
pub spec fn Trail.follows(
  self,
  contracts: [Contract],
  buildings: [Building],
  outcomes: [Outcome],
  retained: [Int],
) -> Bool {
  outcomes.size == contracts.size
    and @left.size == contracts.size + 1
    and @left[0] == buildings.map(building => Int(building.loss))
    and @left[contracts.size] == retained
    and every k, contract in contracts {
      sums = sums_after(contracts[..k], buildings)
      contract.settles(buildings, sums, @left[k], outcomes[k], @left[k + 1])
    }
}

// A first contract is handed the original losses and sums insured. So if it's a quota share, its
// basis changes neither what it pays nor what it leaves for later contracts.
pub proof fn first_basis_makes_no_difference(
  terms: QuotaShare,
  scope: Scope,
  buildings: [Building],
  sums: [Int],
  losses: [Int],
) {
  spec gross = Cover.quota_share(QuotaShare { ..terms, basis: :gross })
  spec net = Cover.quota_share(QuotaShare { ..terms, basis: :net })

  require sums == sums_after([], buildings), losses == original_losses(scope, buildings)
  require buildings.sum(building => building.loss) <= Int.max_value()

  claim gross.respond(scope, buildings, sums, losses) == net.respond(scope, buildings, sums, losses)
  claim every i, building in buildings {
    gross.sum_left(building, sums[i]) == net.sum_left(building, sums[i])
  }

  prove every i in 0..buildings.size { 0 <= losses[i] <= buildings[i].loss }
  prove losses.sum() <= buildings.sum(building => building.loss)
}
