// Whole pesos, percentages, and the two ways that an amount is divided.

import decimal

pub type Pesos = Int where it >= 0, "can't be negative"

// A number of percent, so 12.5 is an eighth.
pub type Percent = Decimal(6)
pub type Share = Percent where 0 < it <= 100, "must be above 0 and at most 100"

// The `units` of 100%.
internal const whole = 100_000_000

// The claims divide by `whole` as the code does, so they wouldn't notice if it were wrong.
claim every percent: Percent { (percent == 100) == (percent.units == whole) }

// Returns `amount * part / total`, rounded down.
internal fn portion(amount: Pesos, part: Int, total: Int) -> Pesos {
  require 0 <= part <= total and total > 0
  claim result * total <= amount * part < (result + 1) * total
  claim result <= amount

  amount.mul_div(part, total, :floor) else never
}

// `part` is less than a peso from `amount * weight / total`. Without any weight, it's nothing.
internal spec fn is_in_proportion(part: Int, amount: Int, weight: Int, total: Int) -> Bool {
  if total == 0 { part == 0 } else { (part - 1) * total < amount * weight < (part + 1) * total }
}

// The same share, rounded down and rounded up.
internal spec fn least_part(amount: Int, weight: Int, total: Int) -> Int {
  if total <= 0 { 0 } else { amount * weight / total }
}

internal spec fn most_part(amount: Int, weight: Int, total: Int) -> Int {
  if total <= 0 { 0 } else { (amount * weight + total - 1) / total }
}

// Divides an amount in proportion to the weights, and loses no peso. The pesos that rounding leaves
// over go to the parts that lost the most by it, and on a tie to the earlier one.
internal fn apportion(amount: Pesos, weights: [Int]) -> List<Int> {
  spec total = weights.sum()

  proved require every weight in weights { weight >= 0 }
  proved require amount == 0 or total > 0
  claim result.size == weights.size and result.sum() == amount
  claim every part in result { part >= 0 }
  claim if amount <= total {
    every i in 0..weights.size { result[i] <= weights[i] }
  }

  claim every i in 0..weights.size { is_in_proportion(result[i], amount, weights[i], total) }
  claim every i in 0..weights.size {
    least_part(amount, weights[i], total) <= result[i] <= most_part(amount, weights[i], total)
  }

  if amount == 0 { return List.filled(weights.size, 0) }
  decimal.split_by_weights(amount, weights) else panic("some weight is positive")
}

// Each part is in proportion to its weight if there's room for that. Even if there isn't, each is
// at least its proportion rounded down, or else fills its room.
internal spec fn is_in_proportion_within(
  parts: [Int],
  amount: Int,
  weights: [Int],
  room: [Int],
) -> Bool {
  if parts.size != room.size or weights.size != room.size { return false }
  total = weights.sum()
  has_room = every i in 0..room.size { amount * weights[i] <= room[i] * total }
  every i in 0..room.size {
    min(least_part(amount, weights[i], total), room[i]) <= parts[i] <= room[i]
      and if has_room { is_in_proportion(parts[i], amount, weights[i], total) }
  }
}

// Divides an amount as `apportion` does, but gives no part more than its room. What doesn't fit
// goes to the others, in proportion to the room that they still have.
internal fn apportion_within(amount: Pesos, weights: [Int], room: [Int]) -> List<Int> {
  proved require weights.size == room.size
  proved require every i in 0..room.size { weights[i] >= 0 and room[i] >= 0 }
  proved require amount <= weights.sum() and amount <= room.sum()
  claim never panics
  claim result.size == room.size and result.sum() == amount
  claim every i in 0..room.size { 0 <= result[i] <= room[i] }
  claim is_in_proportion_within(result, amount, weights, room)

  parts = apportion(amount, weights)
  if every i in 0..room.size { parts[i] <= room[i] } { return parts }

  fitted = List.filled_by(room.size, i => min(parts[i], room[i]))
  prove every i in 0..room.size { 0 <= fitted[i] <= parts[i] }
  prove fitted.sum() <= parts.sum()
  spare_room = List.filled_by(room.size, i => room[i] - fitted[i])
  moved = apportion(amount - fitted.sum(), spare_room)
  List.filled_by(room.size, i => fitted[i] + moved[i])
}
