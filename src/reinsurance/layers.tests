import ./annual { AnnualUse }
import ./placement { Line }
import ./samples { layer, placed_with }

test "a slice starts above the attachment and stops at the limit" {
  hundred = layer(100, attachment: 50)
  expect [0, 50, 51, 150, 151].map(loss => hundred.slice(loss)) == [0, 0, 1, 100, 100]
}

test "a tower's layers may touch or leave a gap, but not overlap or go downward" {
  low = layer(100, attachment: 50)
  expect Tower.of([low, layer(10, attachment: 150), layer(10, attachment: 500)]) is not none
  expect Tower.of([low, layer(10, attachment: 149)]) is none
  expect Tower.of([low, layer(10, attachment: 0)]) is none
}

// A limit of 100 with one reinstatement, so 200 for the year.
fn partly_used(used: Pesos) -> Layer {
  annual = AnnualTerms { premium: 40, reinstatements: [100], used }
  Layer { ..layer(100, attachment: 0), annual }
}

test "a layer bears no more than what remains for the year" {
  expect [0, 100, 130, 200].map(used => partly_used(used).pay(100).loss) == [100, 100, 70, 0]
  expect partly_used(130).pay(50).annual is some(AnnualUse { used: 180, remaining: 20, .. })
}

test "the unplaced part uses up cover too" {
  payout = Layer { ..partly_used(130), placement: placed_with("A", 50) }.pay(100)
  expect payout.recovery == 35
  expect payout.annual?.remaining == 0
}

test "each reinsurer is owed its share of the premium, and nobody the unplaced share" {
  placement = [Line { reinsurer: "A", share: 50 }, Line { reinsurer: "B", share: 25 }]
  payout = Layer { ..partly_used(0), placement }.pay(100)
  expect payout.payments.map(payment => payment.reinstatement_premium) == [20, 10]
  expect payout.reinstatement_premium == 30
}
