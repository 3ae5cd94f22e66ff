// A quota share, which takes a percentage of every loss.

import ./money { Pesos, Share, apportion, is_in_proportion, most_part, portion, portion_up, whole }
import ./payouts { Payout, Response, is_spread_by_loss }
import ./placement { Placement, placed_units }

// What the cession is a percentage of.
pub type Basis =
  | net    // What earlier contracts left.
  | gross  // The original amount.

pub data QuotaShare {
  cession: Share,
  basis: Basis? = none,        // None is the same as net.
  event_limit: Pesos? = none,  // The most that's ceded for one earthquake.
  placement: Placement,
}

// The payout is within the event limit, is shared as it was placed, and has nothing to reinstate.
pub spec fn QuotaShare.allows(self, payout: Payout) -> Bool {
  (if @event_limit is some(limit) { payout.loss <= limit })
    and payout.is_shared_by(@placement)
    and payout.annual is none
    and payout.reinstatement_premium == 0
    and payout.cessions.is_empty()
}

// The payout is the cession of `base`, rounded down, or the event limit or `most`, if either is
// less.
pub spec fn QuotaShare.owes(self, base: Int, most: Int, payout: Payout) -> Bool {
  ceded = min(base * @cession.units / whole, most)
  payout.loss == min(ceded, @event_limit else ceded) and @allows(payout)
}

// What the buildings are credited in proportion to, and the most that it bears for them together.
// A building is short if less is `left` of its loss than the cession of its `base`. If any is, each
// counts for that cession, rounded up, or for what's left if that's less.
pub spec fn QuotaShare.weights(self, base: [Int], left: [Int]) -> [Int] {
  size = min(base.size, left.size)
  if every i in 0..size { left[i] * whole >= base[i] * @cession.units } { return base }
  range_list(0, size).map(i => min(most_part(base[i], @cession.units, whole), left[i]))
}

// `base` is each building's loss on this contract's basis, and `losses` is what earlier contracts
// left of it. A gross cession can be more than that, but no peso may be recovered twice, and what
// one building has no room for isn't owed for another.
internal fn QuotaShare.respond(self, base: [Int], losses: [Int]) -> Response {
  proved require base.size == losses.size
  proved require every i in 0..losses.size { base[i] >= 0 and losses[i] >= 0 }
  proved require base.sum() <= Int.max_value() and losses.sum() <= Int.max_value()
  claim never panics
  claim result.fits(losses)
  claim result.layers.size == 1
    and @owes(base.sum(), @weights(base, losses).sum(), result.layers[0])
  claim is_spread_by_loss(result.by_building, @weights(base, losses), result.layers)
  claim every i in 0..base.size {
    (result.by_building[i] - 1) * whole < base[i] * @cession.units
  }

  ceded = portion(base.sum(), @cession.units, whole)
  is_short = any i in 0..base.size { i128(losses[i]) * whole < i128(base[i]) * @cession.units }
  if not is_short {
    proof room_for_whole(base, losses, @cession.units)
    response = @bear(ceded, base)
    spec credits = response.by_building
    prove every i in 0..base.size { (credits[i] - 1) * whole < base[i] * @cession.units } by {
      part_of_cession(credits[i], response.layers[0].recovery, base[i], base.sum(), @cession.units)
    }

    return response
  }

  parts = List.filled_by(base.size, i => min(portion_up(base[i], @cession.units, whole), losses[i]))
  prove every i in 0..base.size { 0 <= parts[i] <= losses[i] }
  prove parts.sum() <= losses.sum()
  prove parts == @weights(base, losses)
  @bear(min(ceded, parts.sum()), parts)
}

// Bears `ceded` up to the event limit, and credits the placed part in proportion to the weights.
fn QuotaShare.bear(self, ceded: Pesos, weights: [Int]) -> Response {
  proved require every weight in weights { weight >= 0 }
  proved require ceded <= weights.sum()

  payout = Payout(min(ceded, @event_limit else ceded), @placement)
  by_building = apportion(payout.recovery, weights)
  Response { layers: [payout], by_building }
}

// If each building has room for its cession, then together they have room for that of the whole.
proof fn room_for_whole(base: [Int], left: [Int], units: Int) {
  require base.size == left.size and every i in 0..base.size { left[i] * whole >= base[i] * units }
  claim left.sum() * whole >= base.sum() * units

  if base.size > 0 {
    room_for_whole(base[..base.size - 1], left[..left.size - 1], units)
  }
}

// A building's part of the cession of the whole is less than a peso above its own cession.
proof fn part_of_cession(part: Int, amount: Int, weight: Int, total: Int, units: Int) {
  require weight >= 0 and total >= 0 and units >= 0 and amount * whole <= total * units
  require is_in_proportion(part, amount, weight, total)
  claim (part - 1) * whole < weight * units
}

// How much of a sum insured its reinsurers take on, which is rounded down once. Earlier contracts
// left `sum_insured` of the `original`, and it can't take more than that.
pub spec fn QuotaShare.placed_sum(self, original: Int, sum_insured: Int) -> Int {
  units = @cession.units * placed_units(@placement)
  if @basis == :gross { return min(original * units / (whole * whole), sum_insured) }
  sum_insured * units / (whole * whole)
}

// What it leaves of a building's sum insured, for a later surplus.
internal fn QuotaShare.sum_left(self, original: Pesos, sum_insured: Pesos) -> Pesos {
  claim never panics
  claim result == sum_insured - @placed_sum(original, sum_insured)

  base = if @basis == :gross { original } else { sum_insured }
  placed = @placement.sum(line => line.share.units)
  sum_insured - min(portion(base, @cession.units * placed, whole * whole), sum_insured)
}
