// What one layer pays for an earthquake, party by party. A quota share counts as one layer.

import json { Json }
import ./annual { AnnualUse }
import ./money { Pesos, Share, is_in_proportion, whole }
import ./names { Name }
import ./placement { Line, Placement, placed_units, share_out }

pub data Payment { reinsurer: Name, share: Share, recovery: Pesos, reinstatement_premium: Pesos }

// What a surplus layer bears for one building.
pub data Cession {
  id: Name,
  sum_insured: Pesos,   // What earlier contracts left of it.
  ceded: Pesos,         // This layer's part of `sum_insured`.
  subject_loss: Pesos,  // What earlier contracts left of the building's loss.
  layer_loss: Pesos,    // Before the event limit.
  recovery: Pesos,
}

pub type Payout {
  pub readonly loss: Pesos,  // What the whole layer bears, within its limits.
  pub readonly recovery: Pesos,
  pub readonly unplaced: Pesos,
  pub readonly reinstatement_premium: Pesos,  // What the insurer owes, for the placed part only.
  pub readonly payments: List<Payment>,
  pub readonly annual: AnnualUse?,
  // For a surplus, each building whose `layer_loss` is above 0, in the order of the losses.
  pub readonly cessions: List<Cession> = [],
}
  claim @recovery + @unplaced == @loss
  claim @recovery == @payments.sum(payment => payment.recovery)
  claim @reinstatement_premium == @payments.sum(payment => payment.reinstatement_premium)

pub Payout is Json { skip cessions }

// The reinsurers on these lines pay their shares of the layer's loss, and nobody pays the rest.
// They're owed the same share of the premium.
pub spec fn Payout.is_shared_by(self, lines: [Line]) -> Bool {
  placed = placed_units(lines)
  premium = @annual?.premium else 0
  @recovery * whole <= @loss * placed < (@recovery + 1) * whole
    and @reinstatement_premium * whole <= premium * placed < (@reinstatement_premium + 1) * whole
    and @payments.size == lines.size
    and every i, line in lines { @is_due(@payments[i], line, placed) }
}

// The payment is this line's own part, of both the loss and the premium.
spec fn Payout.is_due(self, payment: Payment, line: Line, placed: Int) -> Bool {
  share = line.share.units
  payment.reinsurer == line.reinsurer
    and payment.share == line.share
    and is_in_proportion(payment.recovery, @recovery, share, placed)
    and is_in_proportion(payment.reinstatement_premium, @reinstatement_premium, share, placed)
    and line.is_near_share(payment.recovery, @loss)
    and line.is_near_share(payment.reinstatement_premium, @annual?.premium else 0)
}

// Whatever the terms, the insurer pays for no cover that this earthquake didn't use, or that isn't
// restored.
pub spec fn Payout.charges_only_for_use(self) -> Bool {
  after = @annual else return @reinstatement_premium == 0
  after.restored <= @loss and (after.restored > 0 or @reinstatement_premium == 0)
}

// The layer bears nothing but what's in its cessions, and for no building more than was ceded. They
// add up to its recovery.
pub spec fn Payout.is_itemized(self) -> Bool {
  @loss <= @cessions.sum(cession => cession.layer_loss)
    and @recovery == @cessions.sum(cession => cession.recovery)
    and every cession in @cessions { cession.recovery <= cession.layer_loss <= cession.ceded }
}

internal fn Payout.new(loss: Pesos, placement: Placement, annual: AnnualUse? = none) -> Payout {
  claim result.loss == loss and result.annual == annual and result.is_shared_by(placement)
  claim result.cessions.is_empty()

  recoveries = share_out(loss, placement)
  premiums = share_out(annual?.premium else 0, placement)
  payments = List.filled_by(placement.size, i => Payment {
    reinsurer: placement[i].reinsurer,
    share: placement[i].share,
    recovery: recoveries[i],
    reinstatement_premium: premiums[i],
  })

  recovery = recoveries.sum()
  reinstatement_premium = premiums.sum()
  Payout { loss, recovery, unplaced: loss - recovery, reinstatement_premium, payments, annual }
}

internal fn Payout.itemize(edit self, take cessions: List<Cession>) { @cessions = cessions }
