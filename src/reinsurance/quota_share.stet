// A quota share, which takes a percentage of every loss. No other module looks at its basis.
//
// A net one takes its cession of what earlier contracts left, and a gross one of the original
// amounts. So only a gross one can find a building *short*, with less left of its loss than that
// cession. No peso may be recovered twice, and what one building has no room for isn't owed for
// another. So if any building is short, the treaty pays each one's *part* at most.

import ./covers { Cover }
import ./exposure { Exposure }
import ./losses { Building }
import ./money { Pesos, Share, apportion, is_in_proportion, most_part, portion, portion_up, whole }
import ./payouts { Payout }
import ./placement { Placement, placed_units }
import ./responses { Response, is_spread_in_proportion }

// What the cession is a percentage of.
pub type Basis =
  | net    // What earlier contracts left.
  | gross  // The original amount.

pub data QuotaShare {
  cession: Share,
  basis: Basis? = none,        // None is the same as net.
  event_limit: Pesos? = none,  // The most that's ceded for one earthquake.
  placement: Placement,
}

// The payout is within the event limit, is shared as it was placed, and has nothing to reinstate.
pub spec fn QuotaShare.allows(self, payout: Payout) -> Bool {
  (if @event_limit is some(limit) { payout.loss <= limit })
    and payout.is_shared_by(@placement)
    and payout.annual is none
    and payout.reinstatement_premium == 0
    and payout.cessions.is_empty()
}

// The losses that the cession is a percentage of.
spec fn QuotaShare.base_losses(self, exposure: Exposure) -> [Int] {
  if @basis == :gross { exposure.original_losses() } else { exposure.subject_losses }
}

spec fn QuotaShare.has_short_building(self, exposure: Exposure) -> Bool {
  @basis == :gross and any i, left in exposure.subject_losses {
    left * whole < exposure.original_losses()[i] * @cession.units
  }
}

// A building's part is the cession of its original loss, rounded up, or what's left if that's less.
spec fn QuotaShare.parts(self, exposure: Exposure) -> [Int] {
  range_list(0, exposure.buildings.size).map(i => {
    min(most_part(exposure.original_losses()[i], @cession.units, whole), exposure.subject_losses[i])
  })
}

// It bears its cession, rounded down, up to its event limit and, if a building is short, up to the
// total of the parts.
pub spec fn QuotaShare.owes(self, exposure: Exposure, payout: Payout) -> Bool {
  ceded = @base_losses(exposure).sum() * @cession.units / whole
  due = if @has_short_building(exposure) { min(ceded, @parts(exposure).sum()) } else { ceded }
  payout.loss == min(due, @event_limit else due) and @allows(payout)
}

// Its recovery is credited by the losses on its basis, or by the parts if a building is short.
pub spec fn QuotaShare.spreads(
  self,
  credits: [Int],
  exposure: Exposure,
  payouts: [Payout],
) -> Bool {
  weights = if @has_short_building(exposure) { @parts(exposure) } else { @base_losses(exposure) }
  is_spread_in_proportion(credits, weights, payouts)
}

// No building is credited with more than the cession of its loss, rounded up.
pub spec fn QuotaShare.keeps_to_cession(self, credits: [Int], losses: [Int]) -> Bool {
  credits.size == losses.size
    and every i, loss in losses { (credits[i] - 1) * whole < loss * @cession.units }
}

internal fn QuotaShare.respond(self, exposure: Exposure) -> Response {
  claim never panics
  claim result.fits(exposure.subject_losses)
  claim result.layers.size == 1 and @owes(exposure, result.layers[0])
  claim @spreads(result.by_building, exposure, result.layers)
  claim @keeps_to_cession(result.by_building, @base_losses(exposure))

  // This is what `first_basis_makes_no_difference` rests on.
  claim @has_short_building(exposure) or result == @bear_cession_of(@base_losses(exposure))

  left = exposure.subject_losses
  if @basis != :gross { return @bear_cession_of(left) }

  original = exposure.find_original_losses()
  is_short = any i in 0..left.size { i128(left[i]) * whole < i128(original[i]) * @cession.units }
  if not is_short {
    proof room_for_whole(original, left, @cession.units)
    return @bear_cession_of(original)
  }

  parts =
    List.filled_by(left.size, i => min(portion_up(original[i], @cession.units, whole), left[i]))
  prove every i in 0..left.size { 0 <= parts[i] <= left[i] }
  prove parts.sum() <= left.sum()
  prove parts == @parts(exposure)
  @bear(min(portion(original.sum(), @cession.units, whole), parts.sum()), parts)
}

// Bears its cession of these losses' total, and credits it in proportion to them.
fn QuotaShare.bear_cession_of(self, base: [Int]) -> Response {
  proved require every loss in base { loss >= 0 }
  proved require base.sum() <= Int.max_value()
  claim @keeps_to_cession(result.by_building, base)

  response = @bear(portion(base.sum(), @cession.units, whole), base)
  spec credits = response.by_building
  prove every i in 0..base.size { (credits[i] - 1) * whole < base[i] * @cession.units } by {
    part_of_cession(credits[i], response.layers[0].recovery, base[i], base.sum(), @cession.units)
  }

  response
}

// Bears `ceded` up to the event limit, and credits the placed part in proportion to the weights.
fn QuotaShare.bear(self, ceded: Pesos, weights: [Int]) -> Response {
  proved require every weight in weights { weight >= 0 }
  proved require ceded <= weights.sum()

  payout = Payout(min(ceded, @event_limit else ceded), @placement)
  by_building = apportion(payout.recovery, weights)
  Response { layers: [payout], by_building }
}

// How much of a building's sum insured its reinsurers take on, which is rounded down once. It can't
// take more than earlier contracts `left`.
pub spec fn QuotaShare.placed_sum(self, building: Building, left: Int) -> Int {
  units = @cession.units * placed_units(@placement)
  if @basis == :gross {
    return min((building.sum_insured else 0) * units / (whole * whole), left)
  }

  left * units / (whole * whole)
}

// What it leaves of that sum insured, for a later surplus.
internal fn QuotaShare.sum_left(self, building: Building, left: Pesos) -> Pesos {
  claim never panics
  claim result == left - @placed_sum(building, left)

  base = if @basis == :gross { building.sum_insured else 0 } else { left }
  placed = @placement.sum(line => line.share.units)
  left - min(portion(base, @cession.units * placed, whole * whole), left)
}

// A first contract is handed the original losses and sums insured. So if it's a quota share, its
// basis changes neither what it pays nor what it leaves for later contracts.
pub proof fn first_basis_makes_no_difference(terms: QuotaShare, exposure: Exposure) {
  spec gross = Cover.quota_share(QuotaShare { ..terms, basis: :gross })
  spec net = Cover.quota_share(QuotaShare { ..terms, basis: :net })

  require exposure.subject_losses == exposure.original_losses()

  claim gross.respond(exposure) == net.respond(exposure)
  claim every building in exposure.buildings {
    original = building.sum_insured else 0
    gross.sum_left(building, original) == net.sum_left(building, original)
  }

  spec left = exposure.subject_losses
  prove every loss in left { loss * whole >= loss * terms.cession.units }
}

// If each building has room for its cession, then together they have room for that of the whole.
proof fn room_for_whole(base: [Int], left: [Int], units: Int) {
  require base.size == left.size and every i in 0..base.size { left[i] * whole >= base[i] * units }
  claim left.sum() * whole >= base.sum() * units

  if base.size > 0 {
    room_for_whole(base[..base.size - 1], left[..left.size - 1], units)
  }
}

// A building's part of the cession of the whole is less than a peso above its own cession.
proof fn part_of_cession(part: Int, amount: Int, weight: Int, total: Int, units: Int) {
  require weight >= 0 and total >= 0 and units >= 0 and amount * whole <= total * units
  require is_in_proportion(part, amount, weight, total)
  claim (part - 1) * whole < weight * units
}
