// A surplus treaty, which takes a different percentage of each building, set by its sum insured.

import ./exposure { Exposure }
import ./losses { Occupancy }
import ./money { Pesos, apportion, is_in_proportion, least_part, most_part, portion, whole }
import ./payouts { Cession, Payout }
import ./placement { Placement, placed_part, placed_units }
import ./responses { Response, is_spread_by_layer }

pub type Retention = Pesos where it > 0, "must be above 0"
pub type LineCount = Int where it > 0, "must be above 0"

// This isn't a Map, since JSON would have one with these keys as a list of pairs.
pub data RetentionByOccupancy {
  residential: Retention? = none,
  commercial: Retention? = none,
  industrial: Retention? = none,
  agricultural: Retention? = none,
  public: Retention? = none,
  other: Retention? = none,
}

pub data SurplusLayer {
  lines: LineCount,            // It takes up to this many times a building's retention.
  event_limit: Pesos? = none,  // The most that it bears for all of one earthquake's buildings.
  placement: Placement,
}

pub data Surplus {
  retention: Retention,  // What the insurer keeps of each building's sum insured.
  retention_by_occupancy: RetentionByOccupancy? = none,
  layers: List<SurplusLayer>,  // From the bottom up.
}

fn Surplus.retention_for(self, occupancy: Occupancy) -> Retention {
  listed = @retention_by_occupancy else return @retention
  match occupancy {
    :residential => listed.residential else @retention
    :commercial => listed.commercial else @retention
    :industrial => listed.industrial else @retention
    :agricultural => listed.agricultural else @retention
    :public => listed.public else @retention
    :other => listed.other else @retention
  }
}

// What layer k takes of a sum insured: up to its own lines, above the retention and the lower ones.
pub spec fn Surplus.ceded_to(self, k: Int, occupancy: Occupancy, sum_insured: Int) -> Int {
  if not 0 <= k < @layers.size { return 0 }
  retention = @retention_for(occupancy)
  rest = sum_insured - retention - retention * @layers[..k].sum(lower => lower.lines)
  min(max(rest, 0), retention * @layers[k].lines)
}

// The same part of the loss, which counts only up to the sum insured.
spec fn loss_on(ceded: Int, sum_insured: Int, loss: Int) -> Int {
  if sum_insured <= 0 { 0 } else { min(loss, sum_insured) * ceded / sum_insured }
}

// Layer k's loss on each building.
spec fn Surplus.slices(self, k: Int, exposure: Exposure) -> [Int] {
  range_list(0, exposure.buildings.size).map(i => {
    sum = exposure.sums_left[i]
    loss_on(@ceded_to(k, exposure.buildings[i].occupancy, sum), sum, exposure.subject_losses[i])
  })
}

internal spec fn Surplus.slices_by_layer(self, exposure: Exposure) -> [[Int]] {
  range_list(0, @layers.size).map(k => @slices(k, exposure))
}

// The payout is within the event limit, is shared as it was placed, has nothing to reinstate, and
// is accounted for building by building.
pub spec fn SurplusLayer.allows(self, payout: Payout) -> Bool {
  (if @event_limit is some(limit) { payout.loss <= limit })
    and payout.is_shared_by(@placement)
    and payout.annual is none
    and payout.reinstatement_premium == 0
    and payout.is_itemized()
}

// Layer k bears the total of its losses on the buildings, or its event limit if that's less.
pub spec fn Surplus.owes(self, k: Int, exposure: Exposure, payout: Payout) -> Bool {
  layer = @layers.get(k) else return false
  demand = @slices(k, exposure).sum()
  payout.loss == min(demand, layer.event_limit else demand)
    and layer.allows(payout)
    and @lists(k, exposure, payout)
}

// The payout has a cession for just the buildings on which layer k has a loss, in their order. None
// of them reaches into its building's retention.
spec fn Surplus.lists(self, k: Int, exposure: Exposure, payout: Payout) -> Bool {
  slices = @slices(k, exposure)
  listed = positions_above_zero(slices, slices.size)
  payout.cessions.size == listed.size and every j, i in listed {
    cession = payout.cessions[j]
    building = exposure.buildings[i]
    cession.id == building.id
      and cession.sum_insured == exposure.sums_left[i]
      and cession.ceded == @ceded_to(k, building.occupancy, exposure.sums_left[i])
      and cession.subject_loss == exposure.subject_losses[i]
      and cession.layer_loss == slices[i]
      and is_in_proportion(cession.recovery, payout.recovery, slices[i], slices.sum())
      and @retention_for(building.occupancy) + cession.ceded <= cession.sum_insured
  }
}

// Which of the first `count` amounts are above 0.
spec fn positions_above_zero(amounts: [Int], count: Int) -> [Int] {
  claim every i in result { 0 <= i < min(count, amounts.size) and amounts[i] > 0 }

  if not 0 < count <= amounts.size { return [] }
  earlier = positions_above_zero(amounts, count - 1)
  if amounts[count - 1] > 0 { earlier + [count - 1] } else { earlier }
}

// The part of a sum insured that's ceded to this layer. `lines_below` counts the lines of the lower
// layers, and one for the insurer's own.
fn SurplusLayer.ceded(self, sum_insured: Pesos, retention: Retention, lines_below: i128) -> Pesos {
  proved require lines_below >= 0
  claim never panics
  claim result == min(max(sum_insured - lines_below * retention, 0), @lines * retention)

  // Past this test, the lines below come to no more than the sum insured, so they can't overflow.
  if lines_below > sum_insured / retention { return 0 }
  Int(min(sum_insured - lines_below * retention, i128(@lines) * retention))
}

// A layer's loss on one building, before its event limit.
fn layer_loss(loss: Pesos, ceded: Pesos, sum_insured: Pesos) -> Pesos {
  proved require ceded <= sum_insured
  claim never panics
  claim result == loss_on(ceded, sum_insured, loss) and result <= min(loss, ceded)

  if sum_insured == 0 { 0 } else { portion(min(loss, sum_insured), ceded, sum_insured) }
}

internal fn Surplus.respond(self, exposure: Exposure) -> Response {
  claim never panics
  claim result.fits(exposure.subject_losses) and result.layers.size == @layers.size
  claim every k, payout in result.layers { @owes(k, exposure, payout) }
  claim is_spread_by_layer(result.by_building, @slices_by_layer(exposure), result.layers)

  var response = Response.empty(exposure.buildings.size), lines_below = i128(1)
  for at, layer in @layers {
    invariant response.layers.size == at and response.fits(@losses_below(lines_below, exposure))
    invariant lines_below == 1 + @layers[..at].sum(lower => lower.lines)
    invariant every k, payout in response.layers { @owes(k, exposure, payout) }
    invariant is_spread_by_layer(response.by_building, @slices_by_layer(exposure), response.layers)

    proof @lines_stack_up(at, lines_below, exposure)
    (payout, parts) = @pay(at, lines_below, exposure)
    response.add_layer(payout, parts)
    lines_below += layer.lines
  }

  response
}

// The part of each building's loss that goes with the first `lines` lines of its sum insured.
spec fn Surplus.losses_below(self, lines: Int, exposure: Exposure) -> [Int] {
  range_list(0, exposure.buildings.size).map(i => {
    top = lines * @retention_for(exposure.buildings[i].occupancy)
    loss_below(top, exposure.sums_left[i], exposure.subject_losses[i])
  })
}

// Layer k bears none of the pesos that go with the lines below it.
proof fn Surplus.lines_stack_up(self, k: Int, lines_below: Int, exposure: Exposure) {
  spec lower = @losses_below(lines_below, exposure)
  spec upper = @losses_below(lines_below + @layers[k].lines, exposure)
  spec slices = @slices(k, exposure)

  require 0 <= k < @layers.size and lines_below == 1 + @layers[..k].sum(layer => layer.lines)

  claim every i in 0..slices.size {
    lower[i] + slices[i] <= upper[i] <= exposure.subject_losses[i]
  } by {
    lines_stack_up_on_one(
      lines_below,
      @layers[k].lines,
      @retention_for(exposure.buildings[i].occupancy),
      exposure.sums_left[i],
      exposure.subject_losses[i],
    )
  }

  claim lower.sum() + slices.sum() <= upper.sum() <= exposure.subject_losses.sum()
}

// The part of a loss that goes with the first `top` pesos of the sum insured.
spec fn loss_below(top: Int, sum_insured: Int, loss: Int) -> Int {
  loss_on(min(top, sum_insured), sum_insured, loss)
}

proof fn lines_stack_up_on_one(
  lines_below: Int,
  lines: Int,
  retention: Int,
  sum_insured: Int,
  loss: Int,
) {
  spec below = lines_below * retention
  spec ceded = min(max(sum_insured - below, 0), lines * retention)

  require lines_below >= 0, lines >= 0, retention >= 0, sum_insured >= 0, loss >= 0

  claim loss_below(below, sum_insured, loss) + loss_on(ceded, sum_insured, loss)
    <= loss_below((lines_below + lines) * retention, sum_insured, loss)
    <= loss
}

// Returns what layer k pays, and each building's part of that.
fn Surplus.pay(self, k: Size, lines_below: i128, exposure: Exposure) -> (Payout, List<Int>) {
  spec owed = @slices(k, exposure)

  proved require k < @layers.size and lines_below == 1 + @layers[..k].sum(lower => lower.lines)
  claim never panics
  claim @owes(k, exposure, result.0)
  claim result.1.size == owed.size and result.1.sum() == result.0.recovery
  claim every i in 0..owed.size { 0 <= result.1[i] <= owed[i] }
  claim every i in 0..owed.size {
    least_part(result.0.recovery, owed[i], owed.sum())
      <= result.1[i]
      <= most_part(result.0.recovery, owed[i], owed.sum())
  }

  layer = @layers[k]
  buildings = exposure.buildings
  sums = exposure.sums_left
  ceded = List.filled_by(buildings.size, i => {
    Int(layer.ceded(sums[i], @retention_for(buildings[i].occupancy), lines_below))
  })

  prove every i in 0..buildings.size { ceded[i] == @ceded_to(k, buildings[i].occupancy, sums[i]) }
  prove every i in 0..buildings.size {
    ceded[i] == 0 or 0 < ceded[i] <= sums[i] - @retention_for(buildings[i].occupancy)
  }

  slices = List.filled_by(buildings.size, i => {
    Int(layer_loss(exposure.subject_losses[i], ceded[i], sums[i]))
  })

  prove slices == owed
  prove slices.sum() <= exposure.subject_losses.sum()
  demand = slices.sum()
  var payout = Payout(min(demand, layer.event_limit else demand), layer.placement)
  parts = apportion(payout.recovery, slices)
  payout.itemize(Breakdown { exposure, ceded, slices, parts }.cessions())
  (payout, parts)
}

// One layer's amounts for each building: the sum ceded to it, its loss, and what it pays of that.
type Breakdown { exposure: read Exposure, ceded: [Int], slices: [Int], parts: [Int] }
  claim @ceded.size == @slices.size == @parts.size == @exposure.buildings.size
  claim every i in 0..@slices.size { 0 <= @parts[i] <= @slices[i] <= @ceded[i] }

// The rows are for just those of the first `count` buildings on which the layer has a loss.
spec fn Breakdown.is_listed(self, rows: [Cession], count: Int) -> Bool {
  listed = positions_above_zero(@slices, count)
  rows.size == listed.size and every j, i in listed {
    rows[j].id == @exposure.buildings[i].id
      and rows[j].sum_insured == @exposure.sums_left[i]
      and rows[j].ceded == @ceded[i]
      and rows[j].subject_loss == @exposure.subject_losses[i]
      and rows[j].layer_loss == @slices[i]
      and rows[j].recovery == @parts[i]
  }
}

fn Breakdown.cessions(self) -> List<Cession> {
  claim never panics
  claim result.sum(cession => cession.layer_loss) == @slices.sum()
  claim result.sum(cession => cession.recovery) == @parts.sum()
  claim @is_listed(result, @slices.size)

  var rows = List<Cession>()
  for at, slice in @slices {
    invariant rows.sum(cession => cession.layer_loss) == @slices[..at].sum()
    invariant rows.sum(cession => cession.recovery) == @parts[..at].sum()
    invariant @is_listed(rows, at)

    if slice == 0 { continue }
    rows.push(Cession {
      id: @exposure.buildings[at].id,
      sum_insured: @exposure.sums_left[at],
      ceded: @ceded[at],
      subject_loss: @exposure.subject_losses[at],
      layer_loss: slice,
      recovery: @parts[at],
    })
  }

  rows
}

// How much of a sum insured its reinsurers take on, which is rounded down for each layer.
pub spec fn Surplus.placed_sum(self, occupancy: Occupancy, sum_insured: Int) -> Int {
  range_list(0, @layers.size).sum(k => {
    @ceded_to(k, occupancy, sum_insured) * placed_units(@layers[k].placement) / whole
  })
}

// What it leaves of a building's sum insured, for a later surplus.
internal fn Surplus.sum_left(self, occupancy: Occupancy, sum_insured: Pesos) -> Pesos {
  claim never panics
  claim result == sum_insured - @placed_sum(occupancy, sum_insured)

  retention = @retention_for(occupancy)
  var left: Int = sum_insured, lines_below = i128(1)
  for at, layer in @layers {
    invariant lines_below == 1 + @layers[..at].sum(lower => lower.lines)
    invariant at < lines_below <= 1 + at * Int.max_value()
    invariant max(sum_insured - lines_below * retention, 0) <= left <= sum_insured
    invariant sum_insured - left == range_list(0, at).sum(k => {
      @ceded_to(k, occupancy, sum_insured) * placed_units(@layers[k].placement) / whole
    })

    left -= placed_part(layer.ceded(sum_insured, retention, lines_below), layer.placement)
    lines_below += layer.lines
  }

  left
}
