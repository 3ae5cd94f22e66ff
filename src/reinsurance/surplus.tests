import ./exposure { Remainder }
import ./losses { Building, Losses }
import ./samples { house, placed_with }
import ./scope { Scope }

fn with_lines(retention: Retention, lines: [LineCount]) -> Surplus {
  layers = lines.map(count => SurplusLayer { lines: count, placement: placed_with("A") })
  Surplus { retention, layers }
}

fn Surplus.on(self, take buildings: List<Building>) -> Response {
  (losses, everywhere) = (Losses(buildings), Scope {})
  remainder = Remainder(losses)
  @respond(remainder.exposure(everywhere))
}

fn Surplus.on_houses(self, sums: [Int], losses: [Int]) -> Response {
  @on(List.filled_by(sums.size, i => Building { ..house("b{i}", losses[i]), sum_insured: sums[i] }))
}

fn Surplus.layer_losses(self, sum_insured: Int, loss: Int) -> List<Int> {
  @on_houses([sum_insured], [loss]).layers.map(payout => Int(payout.loss))
}

test "each layer takes its own lines above the retention, and the rest stays with the insurer" {
  terms = with_lines(100, [4, 5])
  expect [0, 100, 101, 500, 501, 1000, 1001].map(sum => terms.layer_losses(sum, sum))
    == [[0, 0], [0, 0], [1, 0], [400, 0], [400, 1], [400, 500], [400, 500]]
}

test "a loss counts only up to the sum insured, and is rounded down building by building" {
  response = with_lines(100, [4]).on_houses([400, 300, 300, 0], [500, 100, 100, 10])
  expect response.by_building == [300, 66, 66, 0]
}

test "an occupancy's retention replaces the usual one, for that occupancy alone" {
  (listed, occupancy) = each(
    (RetentionByOccupancy { residential: 50 }, Occupancy.residential),
    (RetentionByOccupancy { commercial: 50 }, Occupancy.commercial),
    (RetentionByOccupancy { industrial: 50 }, Occupancy.industrial),
    (RetentionByOccupancy { agricultural: 50 }, Occupancy.agricultural),
    (RetentionByOccupancy { public: 50 }, Occupancy.public),
    (RetentionByOccupancy { other: 50 }, Occupancy.other),
  )
  terms = Surplus { ..with_lines(100, [4]), retention_by_occupancy: listed }
  building = Building { ..house("a", 1000), sum_insured: 1000, occupancy: each(Occupancy.all) }
  expect terms.on([building]).by_building
    == [if building.occupancy == occupancy { 200 } else { 400 }]
}

test "a surplus layer doesn't pick up what's cut off or unplaced in the one below" {
  var terms = with_lines(100, [4, 5])
  terms.layers[0] = SurplusLayer { lines: 4, event_limit: 100, placement: placed_with("A", 60) }
  response = terms.on_houses([200, 600], [200, 600])
  expect response.layers.map(payout => (payout.recovery, payout.unplaced)) == [(60, 40), (100, 0)]
  expect response.by_building == [12, 148]
}

test "the largest retentions, lines and sums insured don't overflow" {
  largest = Int.max_value()
  many = List.filled(4, LineCount(largest))
  expect with_lines(1, many).layer_losses(largest, largest) == [largest - 1, 0, 0, 0]
  expect with_lines(largest - 1, many).layer_losses(largest, largest) == [1, 0, 0, 0]
  expect with_lines(largest, many).layer_losses(largest, largest) == [0, 0, 0, 0]
}

test "each layer's placed part comes off a sum insured, rounded by itself, whatever its limit" {
  half = SurplusLayer { lines: 1, event_limit: each(none, 0), placement: placed_with("A", 50) }
  terms = Surplus { retention: 101, layers: [half, half] }
  expect [101, 103, 303, 1000].map(sum => terms.sum_left(:public, sum)) == [101, 102, 203, 900]
}
