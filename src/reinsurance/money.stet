// Whole pesos, percentages, and the two ways that an amount is divided.

import decimal

pub type Pesos = Int where it >= 0, "can't be negative"

// A number of percent, so 12.5 is an eighth.
pub type Percent = Decimal(6)
pub type Share = Percent where 0 < it <= 100, "must be above 0 and at most 100"

// The `units` of 100%.
internal const whole = 100_000_000

// The claims divide by `whole` as the code does, so they wouldn't notice if it were wrong.
claim every percent: Percent { (percent == 100) == (percent.units == whole) }

// Returns `amount * part / total`, rounded down.
internal fn portion(amount: Pesos, part: Int, total: Int) -> Pesos {
  require 0 <= part <= total and total > 0
  claim result * total <= amount * part < (result + 1) * total
  claim result <= amount

  amount.mul_div(part, total, :floor) else never
}

// The same, rounded up.
internal fn portion_up(amount: Pesos, part: Int, total: Int) -> Pesos {
  require 0 <= part <= total and total > 0
  claim (result - 1) * total < amount * part <= result * total
  claim result <= amount

  amount.mul_div(part, total, :ceiling) else never
}

// `part` is less than a peso from `amount * weight / total`. Without any weight, it's nothing.
internal spec fn is_in_proportion(part: Int, amount: Int, weight: Int, total: Int) -> Bool {
  if total == 0 { part == 0 } else { (part - 1) * total < amount * weight < (part + 1) * total }
}

// The same share, rounded down and rounded up.
internal spec fn least_part(amount: Int, weight: Int, total: Int) -> Int {
  if total <= 0 { 0 } else { amount * weight / total }
}

internal spec fn most_part(amount: Int, weight: Int, total: Int) -> Int {
  if total <= 0 { 0 } else { (amount * weight + total - 1) / total }
}

// Divides an amount in proportion to the weights, and loses no peso. The pesos that rounding leaves
// over go to the parts that lost the most by it, and on a tie to the earlier one.
internal fn apportion(amount: Pesos, weights: [Int]) -> List<Int> {
  spec total = weights.sum()

  proved require every weight in weights { weight >= 0 }
  proved require amount == 0 or total > 0
  claim result.size == weights.size and result.sum() == amount
  claim every part in result { part >= 0 }
  claim if amount <= total {
    every i in 0..weights.size { result[i] <= weights[i] }
  }

  claim every i in 0..weights.size { is_in_proportion(result[i], amount, weights[i], total) }
  claim every i in 0..weights.size {
    least_part(amount, weights[i], total) <= result[i] <= most_part(amount, weights[i], total)
  }

  if amount == 0 { return List.filled(weights.size, 0) }
  decimal.split_by_weights(amount, weights) else panic("some weight is positive")
}
