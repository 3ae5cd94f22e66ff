// A surplus treaty, which takes a different percentage of each building, set by its sum insured.

import ./losses { Building, Occupancy }
import ./money { Pesos, apportion, portion }
import ./payouts { Payout, Response }
import ./placement { Placement, placed_part }

pub type Retention = Pesos where it > 0, "must be above 0"
pub type LineCount = Int where it > 0, "must be above 0"

// This isn't a Map, since JSON would have one with these keys as a list of pairs.
pub data RetentionByOccupancy {
  residential: Retention? = none,
  commercial: Retention? = none,
  industrial: Retention? = none,
  agricultural: Retention? = none,
  public: Retention? = none,
  other: Retention? = none,
}

pub data SurplusLayer {
  lines: LineCount,            // It takes up to this many times a building's retention.
  event_limit: Pesos? = none,  // The most that it bears for all of one earthquake's buildings.
  placement: Placement,
}

pub data Surplus {
  retention: Retention,  // What the insurer keeps of each building's sum insured.
  retention_by_occupancy: RetentionByOccupancy? = none,
  layers: List<SurplusLayer>,  // From the bottom up.
}

fn Surplus.retention_for(self, occupancy: Occupancy) -> Retention {
  listed = @retention_by_occupancy else return @retention
  match occupancy {
    :residential => listed.residential else @retention
    :commercial => listed.commercial else @retention
    :industrial => listed.industrial else @retention
    :agricultural => listed.agricultural else @retention
    :public => listed.public else @retention
    :other => listed.other else @retention
  }
}

// The part of a sum insured that's ceded to this layer. `lines_below` counts the lines of the lower
// layers, and one for the insurer's own.
fn SurplusLayer.ceded(self, sum_insured: Pesos, retention: Retention, lines_below: i128) -> Pesos {
  // Past this test, the lines below come to no more than the sum insured, so they can't overflow.
  if lines_below > sum_insured / retention { return 0 }
  Int(min(sum_insured - lines_below * retention, i128(@lines) * retention))
}

// A layer's loss on one building, before its event limit.
fn layer_loss(loss: Pesos, ceded: Pesos, sum_insured: Pesos) -> Pesos {
  if sum_insured == 0 { 0 } else { portion(min(loss, sum_insured), ceded, sum_insured) }
}

// `sums` and `losses` are what earlier contracts left of each building's sum insured and loss.
internal fn Surplus.respond(self, buildings: [Building], sums: [Int], losses: [Int]) -> Response {
  var layers = List<Payout>(), by_building = List.filled(losses.size, 0), lines_below = i128(1)
  for layer in @layers {
    ceded = List.filled_by(losses.size, i => {
      Int(layer.ceded(sums[i], @retention_for(buildings[i].occupancy), lines_below))
    })

    slices = List.filled_by(losses.size, i => Int(layer_loss(losses[i], ceded[i], sums[i])))
    demand = slices.sum()
    payout = Payout(min(demand, layer.event_limit else demand), layer.placement)
    for i, recovery in apportion(payout.recovery, slices) { by_building[i] += recovery }
    layers.push(payout)
    lines_below += layer.lines
  }

  Response { layers, by_building }
}

// What it leaves of a building's sum insured, for a later surplus.
internal fn Surplus.sum_left(self, occupancy: Occupancy, sum_insured: Pesos) -> Pesos {
  retention = @retention_for(occupancy)
  var left: Int = sum_insured, lines_below = i128(1)
  for layer in @layers {
    left -= placed_part(layer.ceded(sum_insured, retention, lines_below), layer.placement)
    lines_below += layer.lines
  }

  left
}
