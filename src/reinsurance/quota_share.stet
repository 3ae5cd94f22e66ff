// A quota share, which takes a percentage of every loss.

import ./money { Pesos, Share, apportion, portion, whole }
import ./payouts { Payout, Response, is_spread_by_loss }
import ./placement { Placement, placed_units }

pub data QuotaShare {
  cession: Share,
  event_limit: Pesos? = none,  // The most that's ceded for one earthquake.
  placement: Placement,
}

// The payout is within the event limit, is shared as it was placed, and has nothing to reinstate.
pub spec fn QuotaShare.allows(self, payout: Payout) -> Bool {
  (if @event_limit is some(limit) { payout.loss <= limit })
    and payout.is_shared_by(@placement)
    and payout.annual is none
    and payout.reinstatement_premium == 0
    and payout.cessions.is_empty()
}

// The payout is the cession of `total`, rounded down, or the event limit if that's less.
pub spec fn QuotaShare.owes(self, total: Int, payout: Payout) -> Bool {
  ceded = total * @cession.units / whole
  payout.loss == min(ceded, @event_limit else ceded) and @allows(payout)
}

internal fn QuotaShare.respond(self, losses: [Int]) -> Response {
  proved require every loss in losses { loss >= 0 }
  proved require losses.sum() <= Int.max_value()
  claim never panics
  claim result.fits(losses)
  claim result.layers.size == 1 and @owes(losses.sum(), result.layers[0])
  claim is_spread_by_loss(result.by_building, losses, result.layers)

  ceded = portion(losses.sum(), @cession.units, whole)
  payout = Payout(min(ceded, @event_limit else ceded), @placement)
  by_building = apportion(payout.recovery, losses)
  Response { layers: [payout], by_building }
}

// How much of a sum insured its reinsurers take on, which is rounded down once.
pub spec fn QuotaShare.placed_sum(self, sum_insured: Int) -> Int {
  sum_insured * @cession.units * placed_units(@placement) / (whole * whole)
}

// What it leaves of a building's sum insured, for a later surplus.
internal fn QuotaShare.sum_left(self, sum_insured: Pesos) -> Pesos {
  claim never panics
  claim result == sum_insured - @placed_sum(sum_insured)

  placed = @placement.sum(line => line.share.units)
  sum_insured - portion(sum_insured, @cession.units * placed, whole * whole)
}
