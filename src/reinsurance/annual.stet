// A layer's cover over the year: its limit once, and once more for each reinstatement.

import ./layers { Limit }
import ./money { Percent, Pesos, whole }

// What it costs to restore the whole limit once, as a percentage of the layer's premium.
pub type Rate = Percent where it >= 0, "can't be negative"

pub data AnnualTerms {
  premium: Pesos,  // The year's premium for the whole layer.
  reinstatements: List<Rate>,  // In the order that they're used.
  used: Pesos,  // What the layer has borne earlier in the year. A default would hide an omission.
}

// Where a layer's annual cover stands after an earthquake. The amounts are for the whole layer.
pub data AnnualUse {
  used: Pesos,  // The `used` for the next earthquake.
  remaining: Pesos,
  restored: Pesos,
  premium: Pesos,  // The price of `restored`.
}

internal fn AnnualTerms.annual_limit(self, limit: Limit) -> i128 {
  i128(limit) * (@reinstatements.size + 1)
}

internal fn AnnualTerms.remaining(self, limit: Limit) -> Pesos {
  proved require @used <= limit * (@reinstatements.size + 1) <= Int.max_value()
  claim never panics
  claim result + @used == limit * (@reinstatements.size + 1)

  Int(@annual_limit(limit)) - @used
}

// What all the reinstatements would cost together.
pub spec fn AnnualTerms.full_price(self) -> Int {
  claim result >= 0

  @reinstatements.sum(rate => @premium * rate.units / whole)
}

// The same, or none if that's too large to hold.
internal fn AnnualTerms.most_premium(self) -> Int? {
  claim (result is none) == (@full_price() > Int.max_value())
  claim if result is some(most) { most == @full_price() }

  var total = 0
  for k, rate in @reinstatements {
    invariant total == @reinstatements[..k].sum(done => @premium * done.units / whole)

    total = try total.checked_add(try @premium.mul_div(rate.units, whole, :floor))
  }

  total
}

// Reinstatement k, counted from 0, restores the year's losses from k limits up to k + 1. This is
// how much of `loss` falls there.
pub spec fn AnnualTerms.restored_by(self, k: Int, loss: Int, limit: Int) -> Int {
  max(min(@used + loss, (k + 1) * limit) - max(@used, k * limit), 0)
}

// Each reinstatement is charged at its own rate, pro rata to the amount, and is rounded down.
pub spec fn AnnualTerms.price(self, loss: Int, limit: Limit) -> Int {
  range_list(0, @reinstatements.size).sum(k => {
    @premium * @reinstatements[k].units * @restored_by(k, loss, limit) / limit / whole
  })
}

fn charge(premium: Pesos, rate: Rate, restored: Pesos, limit: Limit) -> Pesos {
  require restored <= limit
  proved require premium * rate.units / whole <= Int.max_value()
  claim never panics
  claim result <= premium * rate.units / whole
  claim result == premium * rate.units * restored / limit / whole

  // The product of all three may not fit an i128, so the quotient and remainder are scaled apart.
  full = i128(premium) * rate.units
  (quotient, remainder) = (full / limit, full % limit)
  scaled = quotient * restored + remainder * restored / limit
  prove scaled * limit <= full * restored < (scaled + 1) * limit
  Int(scaled / whole)
}

// `after` is where the year stands once the layer has borne `loss`. Only that loss is restored, the
// year's last limit never is, and nothing is charged unless some cover is restored.
pub spec fn AnnualTerms.leads_to(self, after: AnnualUse, loss: Int, limit: Limit) -> Bool {
  restorable = limit * @reinstatements.size
  after.used == @used + loss
    and after.used + after.remaining == restorable + limit
    and after.restored == min(@used + loss, restorable) - min(@used, restorable)
    and after.premium == @price(loss, limit)
    and (after.restored > 0 or after.premium == 0)
}

internal fn AnnualTerms.after(self, loss: Pesos, limit: Limit) -> AnnualUse {
  proved require @used + loss <= limit * (@reinstatements.size + 1) <= Int.max_value()
  proved require @full_price() <= Int.max_value()
  claim never panics
  claim @leads_to(result, loss, limit)
  claim result.premium <= @full_price()

  used = @used + loss
  var restored = 0, premium = 0
  for k, rate in @reinstatements {
    invariant restored == min(used, k * limit) - min(@used, k * limit)
    invariant restored > 0 or premium == 0
    invariant premium == range_list(0, k).sum(j => {
      @premium * @reinstatements[j].units * @restored_by(j, loss, limit) / limit / whole
    })

    invariant premium <= @reinstatements[..k].sum(done => @premium * done.units / whole)

    amount = max(min(used, (k + 1) * limit) - max(@used, k * limit), 0)
    prove amount == @restored_by(k, loss, limit)
    restored += amount
    premium += charge(@premium, rate, amount, limit)
  }

  AnnualUse { used, remaining: @remaining(limit) - loss, restored, premium }
}
