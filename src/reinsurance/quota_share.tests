import ./exposure { Remainder }
import ./losses { Losses }
import ./samples { house, placed_with }
import ./scope { Scope }

// Responds to houses that had the `original` losses, of which earlier contracts `left` this much.
fn QuotaShare.on_houses(self, original: [Int], left: [Int]) -> Response {
  (losses, everywhere) =
    (Losses(List.filled_by(left.size, i => house("b{i}", original[i]))), Scope {})
  var remainder = Remainder(losses)
  remainder.recover(List.filled_by(left.size, i => original[i] - left[i]))
  @respond(remainder.exposure(everywhere))
}

fn insured_for(sum_insured: Pesos) -> Building { Building { ..house("a", 0), sum_insured } }

test "a quota share takes its percentage of each building" {
  losses = [100, 0, 250]
  response = QuotaShare { cession: 40, placement: placed_with("A") }.on_houses(losses, left: losses)
  expect response.layers[0].recovery == 140
  expect response.by_building == [40, 0, 100]
}

test "the total is rounded once, and not building by building" {
  losses = [1, 1, 1, 1, 1]
  response = QuotaShare { cession: 50, placement: placed_with("A") }.on_houses(losses, left: losses)
  expect response.by_building == [1, 1, 0, 0, 0]
}

test "the event limit is for the whole cession, before the unplaced part is taken out" {
  terms = QuotaShare { cession: 50, event_limit: 200, placement: placed_with("A", 80) }
  response = terms.on_houses([750, 250], left: [750, 250])
  payout = response.layers[0]
  expect (payout.loss, payout.recovery, payout.unplaced) == (200, 160, 40)
  expect response.by_building == [120, 40]
}

test "a building is short if it lacks even a fraction of a peso" {
  terms = QuotaShare { cession: 50, basis: :gross, placement: placed_with("A") }
  expect terms.on_houses([3, 3, 10], left: [1, 1, 10]).by_building == [1, 1, 5]
  expect terms.on_houses([3, 3, 10], left: [2, 2, 10]).by_building == [2, 1, 5]
}

test "parts that are rounded up never come to more than the cession of the whole" {
  terms = QuotaShare { cession: 50, basis: :gross, placement: placed_with("A") }
  expect terms.on_houses([1, 1, 1, 1], left: [0, 1, 1, 1]).by_building == [0, 1, 1, 0]
}

test "the placed cession comes off a sum insured, rounded once, whatever the event limit" {
  terms = QuotaShare { cession: 50, event_limit: each(none, 0), placement: placed_with("A", 80) }
  expect [1000, 5, 3, 2, 0].map(sum => terms.sum_left(insured_for(sum), left: sum))
    == [600, 3, 2, 2, 0]
  largest = Int.max_value()
  expect QuotaShare { cession: 100, placement: placed_with("A") }.sum_left(
    insured_for(largest),
    left: largest,
  ) == 0
}

test "only a gross cession is worked out from the original sum insured" {
  net = QuotaShare { cession: 50, event_limit: each(none, 0), placement: placed_with("A", 80) }
  gross = QuotaShare { ..net, basis: :gross }
  expect net.sum_left(insured_for(1000), left: 500) == 300
  expect gross.sum_left(insured_for(1000), left: 500) == 100
  expect gross.sum_left(insured_for(3), left: 2) == 1
}
