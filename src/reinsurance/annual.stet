// A layer's cover over the year: its limit once, and once more for each reinstatement.

import ./money { Percent, Pesos }

// What it costs to restore the whole limit once, as a percentage of the layer's premium.
pub type Rate = Percent where it >= 0, "can't be negative"

pub data AnnualTerms {
  reinstatements: List<Rate>,  // In the order that they're used.
  used: Pesos,  // What the layer has borne earlier in the year. A default would hide an omission.
}

// Where a layer's annual cover stands after an earthquake.
pub data AnnualUse {
  used: Pesos,  // The `used` for the next earthquake.
  remaining: Pesos,
}

pub fn AnnualTerms.annual_limit(self, limit: Pesos) -> i128 {
  i128(limit) * (@reinstatements.size + 1)
}

pub fn AnnualTerms.remaining(self, limit: Pesos) -> Pesos {
  claim result + @used == limit * (@reinstatements.size + 1)

  Int(@annual_limit(limit)) - @used
}

pub fn AnnualTerms.after(self, loss: Pesos, limit: Pesos) -> AnnualUse {
  claim result.used == @used + loss
  claim result.used + result.remaining == limit * (@reinstatements.size + 1)

  AnnualUse { used: @used + loss, remaining: @remaining(limit) - loss }
}
