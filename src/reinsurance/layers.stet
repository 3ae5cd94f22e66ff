// A layer of excess-of-loss cover, and a tower of them.

import ./annual { AnnualTerms }
import ./money { Pesos }
import ./payouts { Payout }
import ./placement { Placement }

pub type Limit = Pesos where it > 0, "must be above 0"

// Covers up to `limit` pesos of a loss, above the first `attachment`. Every amount is for the whole
// layer, however much of it was placed.
pub data Layer {
  attachment: Pesos,
  limit: Limit,
  event_limit: Pesos? = none,   // The most that it bears for all of one earthquake's buildings.
  annual: AnnualTerms? = none,  // Without these, cover is restored for free, any number of times.
  placement: Placement,
}
  where annual is not some(terms) or terms.annual_limit(limit) <= Int.max_value(),
    "the annual limit is too large to hold",
    annual is not some(terms) or terms.used <= terms.annual_limit(limit),
    "more has been used than the annual limit"

// A tower's layers all see the same loss, so two that overlapped would pay for the same pesos.
pub type Tower = List<Layer>
  where every i in 1..it.size { it[i].attachment - it[i - 1].attachment >= it[i - 1].limit },
    "each layer must attach at or above the top of the one before it"

// The part of one loss that falls in this layer.
internal fn Layer.slice(self, loss: Pesos) -> Pesos {
  claim result == min(loss, @attachment + @limit) - min(loss, @attachment)

  min(max(loss - @attachment, 0), @limit)
}

// What the year's cover would have to spare after bearing `loss`. It's none if there's no limit.
pub spec fn Layer.spare_after(self, loss: Int) -> Int? {
  terms = try @annual
  @limit * (terms.reinstatements.size + 1) - terms.used - loss
}

// The layer is within its limits, is shared as it was placed, and charges for what it restores.
pub spec fn Layer.allows(self, payout: Payout) -> Bool {
  (if @event_limit is some(limit) { payout.loss <= limit })
    and (if @spare_after(payout.loss) is some(spare) { spare >= 0 })
    and payout.is_shared_by(@placement)
    and @charges(payout)
    and payout.cessions.is_empty()
}

// The year's record moves on by the layer's loss, and the premium is the price of restoring that.
pub spec fn Layer.charges(self, payout: Payout) -> Bool {
  terms = @annual else return payout.annual is none
  payout.annual is some(after) and terms.leads_to(after, payout.loss, @limit)
}

// The layer bears all of `demand`, or else as much as a limit lets it.
pub spec fn Layer.owes(self, demand: Int, payout: Payout) -> Bool {
  @allows(payout)
    and payout.loss <= demand
    and (payout.loss == demand or @event_limit == payout.loss or @spare_after(payout.loss) == 0)
}

// The most that it could charge to restore cover.
pub spec fn Layer.full_price(self) -> Int {
  claim result >= 0

  if @annual is some(terms) { terms.full_price() } else { 0 }
}

// `demand` is the total of the earthquake's slices in this layer.
internal fn Layer.pay(self, demand: Pesos) -> Payout {
  proved require @full_price() <= Int.max_value()
  claim never panics
  claim @owes(demand, result)
  claim result.reinstatement_premium <= @full_price()

  within_event = min(demand, @event_limit else demand)
  terms = @annual else return Payout(within_event, @placement)
  loss = min(within_event, terms.remaining(@limit))
  Payout(loss, @placement, terms.after(loss, @limit))
}

// How far up a loss the first `count` layers reach.
internal spec fn top_of(tower: [Layer], count: Int) -> Int {
  if 1 <= count <= tower.size { tower[count - 1].attachment + tower[count - 1].limit } else { 0 }
}
