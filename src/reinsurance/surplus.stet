// A surplus treaty, which takes a different percentage of each building, set by its sum insured.

import ./losses { Building, Occupancy }
import ./money { Pesos, apportion, least_part, most_part, portion, whole }
import ./payouts { Cession, Payout, Response }
import ./placement { Placement, placed_part, placed_units }

pub type Retention = Pesos where it > 0, "must be above 0"
pub type LineCount = Int where it > 0, "must be above 0"

// This isn't a Map, since JSON would have one with these keys as a list of pairs.
pub data RetentionByOccupancy {
  residential: Retention? = none,
  commercial: Retention? = none,
  industrial: Retention? = none,
  agricultural: Retention? = none,
  public: Retention? = none,
  other: Retention? = none,
}

pub data SurplusLayer {
  lines: LineCount,            // It takes up to this many times a building's retention.
  event_limit: Pesos? = none,  // The most that it bears for all of one earthquake's buildings.
  placement: Placement,
}

pub data Surplus {
  retention: Retention,  // What the insurer keeps of each building's sum insured.
  retention_by_occupancy: RetentionByOccupancy? = none,
  layers: List<SurplusLayer>,  // From the bottom up.
}

fn Surplus.retention_for(self, occupancy: Occupancy) -> Retention {
  listed = @retention_by_occupancy else return @retention
  match occupancy {
    :residential => listed.residential else @retention
    :commercial => listed.commercial else @retention
    :industrial => listed.industrial else @retention
    :agricultural => listed.agricultural else @retention
    :public => listed.public else @retention
    :other => listed.other else @retention
  }
}

// What layer k takes of a sum insured: up to its own lines, above the retention and the lower ones.
pub spec fn Surplus.ceded_to(self, k: Int, occupancy: Occupancy, sum_insured: Int) -> Int {
  if not 0 <= k < @layers.size { return 0 }
  retention = @retention_for(occupancy)
  rest = sum_insured - retention - retention * @layers[..k].sum(lower => lower.lines)
  min(max(rest, 0), retention * @layers[k].lines)
}

// The same part of the loss, which counts only up to the sum insured.
spec fn loss_on(ceded: Int, sum_insured: Int, loss: Int) -> Int {
  if sum_insured <= 0 { 0 } else { min(loss, sum_insured) * ceded / sum_insured }
}

// Layer k's loss on each building.
spec fn Surplus.slices(self, k: Int, buildings: [Building], sums: [Int], losses: [Int]) -> [Int] {
  range_list(0, min(buildings.size, min(sums.size, losses.size)))
    .map(i => loss_on(@ceded_to(k, buildings[i].occupancy, sums[i]), sums[i], losses[i]))
}

// The payout is within the event limit, is shared as it was placed, and has nothing to reinstate.
pub spec fn SurplusLayer.allows(self, payout: Payout) -> Bool {
  (if @event_limit is some(limit) { payout.loss <= limit })
    and payout.is_shared_by(@placement)
    and payout.annual is none
    and payout.reinstatement_premium == 0
}

// Layer k bears the total of its losses on the buildings, or its event limit if that's less.
pub spec fn Surplus.owes(
  self,
  k: Int,
  buildings: [Building],
  sums: [Int],
  losses: [Int],
  payout: Payout,
) -> Bool {
  layer = @layers.get(k) else return false
  demand = @slices(k, buildings, sums, losses).sum()
  payout.loss == min(demand, layer.event_limit else demand) and layer.allows(payout)
}

// Each layer's recovery goes to the buildings in proportion to its losses on them, with each part
// rounded one way or the other.
pub spec fn Surplus.spreads(
  self,
  credits: [Int],
  buildings: [Building],
  sums: [Int],
  losses: [Int],
  payouts: [Payout],
) -> Bool {
  credits.size == losses.size and every i in 0..losses.size {
    @least_credit(i, buildings, sums, losses, payouts)
      <= credits[i]
      <= @most_credit(i, buildings, sums, losses, payouts)
  }
}

spec fn Surplus.least_credit(
  self,
  i: Int,
  buildings: [Building],
  sums: [Int],
  losses: [Int],
  payouts: [Payout],
) -> Int {
  at = payouts.size - 1
  if at < 0 { return 0 }
  slices = @slices(at, buildings, sums, losses)
  @least_credit(i, buildings, sums, losses, payouts[..at])
    + least_part(payouts[at].recovery, slices.get(i) else 0, slices.sum())
}

spec fn Surplus.most_credit(
  self,
  i: Int,
  buildings: [Building],
  sums: [Int],
  losses: [Int],
  payouts: [Payout],
) -> Int {
  at = payouts.size - 1
  if at < 0 { return 0 }
  slices = @slices(at, buildings, sums, losses)
  @most_credit(i, buildings, sums, losses, payouts[..at])
    + most_part(payouts[at].recovery, slices.get(i) else 0, slices.sum())
}

// The part of a sum insured that's ceded to this layer. `lines_below` counts the lines of the lower
// layers, and one for the insurer's own.
fn SurplusLayer.ceded(self, sum_insured: Pesos, retention: Retention, lines_below: i128) -> Pesos {
  // Past this test, the lines below come to no more than the sum insured, so they can't overflow.
  if lines_below > sum_insured / retention { return 0 }
  Int(min(sum_insured - lines_below * retention, i128(@lines) * retention))
}

// A layer's loss on one building, before its event limit.
fn layer_loss(loss: Pesos, ceded: Pesos, sum_insured: Pesos) -> Pesos {
  if sum_insured == 0 { 0 } else { portion(min(loss, sum_insured), ceded, sum_insured) }
}

// `sums` and `losses` are what earlier contracts left of each building's sum insured and loss.
internal fn Surplus.respond(self, buildings: [Building], sums: [Int], losses: [Int]) -> Response {
  var layers = List<Payout>(), by_building = List.filled(losses.size, 0), lines_below = i128(1)
  for layer in @layers {
    ceded = List.filled_by(losses.size, i => {
      Int(layer.ceded(sums[i], @retention_for(buildings[i].occupancy), lines_below))
    })

    slices = List.filled_by(losses.size, i => Int(layer_loss(losses[i], ceded[i], sums[i])))
    demand = slices.sum()
    var payout = Payout(min(demand, layer.event_limit else demand), layer.placement)
    var cessions = List<Cession>()
    for i, recovery in apportion(payout.recovery, slices) {
      if slices[i] == 0 { continue }
      by_building[i] += recovery
      cessions.push(Cession {
        id: buildings[i].id,
        sum_insured: sums[i],
        ceded: ceded[i],
        subject_loss: losses[i],
        layer_loss: slices[i],
        recovery,
      })
    }

    payout.itemize(cessions)
    layers.push(payout)
    lines_below += layer.lines
  }

  Response { layers, by_building }
}

// How much of a sum insured its reinsurers take on, which is rounded down for each layer.
pub spec fn Surplus.placed_sum(self, occupancy: Occupancy, sum_insured: Int) -> Int {
  range_list(0, @layers.size).sum(k => {
    @ceded_to(k, occupancy, sum_insured) * placed_units(@layers[k].placement) / whole
  })
}

// What it leaves of a building's sum insured, for a later surplus.
internal fn Surplus.sum_left(self, occupancy: Occupancy, sum_insured: Pesos) -> Pesos {
  retention = @retention_for(occupancy)
  var left: Int = sum_insured, lines_below = i128(1)
  for layer in @layers {
    left -= placed_part(layer.ceded(sum_insured, retention, lines_below), layer.placement)
    lines_below += layer.lines
  }

  left
}
