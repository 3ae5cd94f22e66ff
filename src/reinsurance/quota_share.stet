// A quota share, which takes a percentage of every loss.

import ./money { Pesos, Share, apportion_within, is_in_proportion_within, portion, whole }
import ./payouts { Payout, Response }
import ./placement { Placement, placed_units }

// What the cession is a percentage of.
pub type Basis =
  | net    // What earlier contracts left.
  | gross  // The original amount.

pub data QuotaShare {
  cession: Share,
  basis: Basis? = none,        // None is the same as net.
  event_limit: Pesos? = none,  // The most that's ceded for one earthquake.
  placement: Placement,
}

// The payout is within the event limit, is shared as it was placed, and has nothing to reinstate.
pub spec fn QuotaShare.allows(self, payout: Payout) -> Bool {
  (if @event_limit is some(limit) { payout.loss <= limit })
    and payout.is_shared_by(@placement)
    and payout.annual is none
    and payout.reinstatement_premium == 0
    and payout.cessions.is_empty()
}

// The payout is the cession of `base`, rounded down, or the event limit or all that's `left`, if
// either is less.
pub spec fn QuotaShare.owes(self, base: Int, left: Int, payout: Payout) -> Bool {
  ceded = min(base * @cession.units / whole, left)
  payout.loss == min(ceded, @event_limit else ceded) and @allows(payout)
}

// `base` is each building's loss on this contract's basis, and `losses` is what earlier contracts
// left of it. A gross cession can be more than that, but no peso may be recovered twice.
internal fn QuotaShare.respond(self, base: [Int], losses: [Int]) -> Response {
  proved require base.size == losses.size
  proved require every i in 0..losses.size { base[i] >= 0 and losses[i] >= 0 }
  proved require base.sum() <= Int.max_value() and losses.sum() <= Int.max_value()
  claim never panics
  claim result.fits(losses)
  claim result.layers.size == 1 and @owes(base.sum(), losses.sum(), result.layers[0])
  claim is_in_proportion_within(result.by_building, result.layers[0].recovery, base, losses)

  ceded = min(portion(base.sum(), @cession.units, whole), losses.sum())
  payout = Payout(min(ceded, @event_limit else ceded), @placement)
  by_building = apportion_within(payout.recovery, base, room: losses)
  Response { layers: [payout], by_building }
}

// How much of a sum insured its reinsurers take on, which is rounded down once. Earlier contracts
// left `sum_insured` of the `original`, and it can't take more than that.
pub spec fn QuotaShare.placed_sum(self, original: Int, sum_insured: Int) -> Int {
  units = @cession.units * placed_units(@placement)
  if @basis == :gross { return min(original * units / (whole * whole), sum_insured) }
  sum_insured * units / (whole * whole)
}

// What it leaves of a building's sum insured, for a later surplus.
internal fn QuotaShare.sum_left(self, original: Pesos, sum_insured: Pesos) -> Pesos {
  claim never panics
  claim result == sum_insured - @placed_sum(original, sum_insured)

  base = if @basis == :gross { original } else { sum_insured }
  placed = @placement.sum(line => line.share.units)
  sum_insured - min(portion(base, @cession.units * placed, whole * whole), sum_insured)
}
