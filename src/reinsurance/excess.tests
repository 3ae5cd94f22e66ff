import ./samples { layer }

test "a per-risk layer covers each building above its threshold" {
  response = per_risk([layer(100, attachment: 50)], [40, 50, 80, 900])
  expect response.by_building == [0, 0, 30, 100]
}

test "an event limit is shared among the buildings that reached the layer" {
  response = per_risk([Layer { ..layer(100, attachment: 50), event_limit: 75 }], [40, 100, 900])
  expect response.by_building == [0, 25, 50]
}

test "a per-risk layer doesn't pick up what's unplaced in the one below" {
  tower = [layer(100, attachment: 50, placed: 60), layer(1000, attachment: 150)]
  response = per_risk(tower, [200, 150])
  expect response.layers.map(payout => (payout.recovery, payout.unplaced)) == [(120, 80), (50, 0)]
  expect response.by_building == [110, 60]
}
