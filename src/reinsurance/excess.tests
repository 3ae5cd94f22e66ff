import ./annual { AnnualTerms }
import ./samples { layer }

test "a per-risk layer covers each building above its threshold" {
  response = per_risk([layer(100, attachment: 50)], [40, 50, 80, 900])
  expect response.by_building == [0, 0, 30, 100]
}

test "an event limit is shared among the buildings that reached the layer" {
  response = per_risk([Layer { ..layer(100, attachment: 50), event_limit: 75 }], [40, 100, 900])
  expect response.by_building == [0, 25, 50]
}

test "a per-risk layer doesn't pick up what's unplaced in the one below" {
  tower = [layer(100, attachment: 50, placed: 60), layer(1000, attachment: 150)]
  response = per_risk(tower, [200, 150])
  expect response.layers.map(payout => (payout.recovery, payout.unplaced)) == [(120, 80), (50, 0)]
  expect response.by_building == [110, 60]
}

test "a catastrophe layer covers a slice of the total, though no building reaches it" {
  tower = [layer(100, attachment: 500)]
  expect catastrophe(tower, [250, 250]).by_building == [0, 0]
  expect catastrophe(tower, [140, 420]).by_building == [15, 45]
  expect catastrophe(tower, [450, 450]).by_building == [50, 50]
}

test "a catastrophe layer doesn't pick up what's unplaced in the one below" {
  tower = [layer(100, attachment: 100, placed: 50), layer(300, attachment: 200)]
  payouts = catastrophe(tower, [250]).layers
  expect payouts.map(payout => (payout.recovery, payout.unplaced)) == [(50, 50), (50, 0)]
}

test "two layers' spare pesos don't go to the same building" {
  tower = [layer(1, attachment: 0), layer(1, attachment: 1)]
  expect catastrophe(tower, [1, 1]).by_building == [1, 1]
}

test "one earthquake can use every reinstatement of a per-risk layer, but not a catastrophe's" {
  annual = AnnualTerms { premium: 10, reinstatements: [0, 0], used: 0 }
  tower = [Layer { ..layer(100, attachment: 0), annual }]
  expect per_risk(tower, [500, 500, 500, 500]).by_building == [75, 75, 75, 75]
  expect catastrophe(tower, [500, 500, 500, 500]).by_building == [25, 25, 25, 25]
}
