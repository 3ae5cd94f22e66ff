fn placed(shares: [Share]) -> Placement {
  shares.map(share => Line { reinsurer: "Andes Re", share })
}

test "lines that add up to 100% take every peso" {
  expect share_out(100, placed([33.333333, 33.333333, 33.333334])) == [33, 33, 34]
  expect share_out(1, placed([50, 50])) == [1, 0]
}

test "the unplaced share, and any fraction of a peso, is left out" {
  expect share_out(1000, placed([50, 25])) == [500, 250]
  expect share_out(3, placed([45, 45])) == [1, 1]
  expect share_out(1000, []) == []
}

test "the two roundings can leave a line more than a peso below its exact share" {
  // The exact shares are 3.05, 1.97 and 1.97, and the placed share is 6.99.
  expect share_out(100, placed([3.05, 1.97, 1.97])) == [2, 2, 2]
}

test "a layer can't be placed more than once over" {
  lines: List<Line> = [
    Line { reinsurer: "A", share: 60 },
    Line { reinsurer: "B", share: 40.000001 },
  ]
  expect Placement.of(lines) is none
}
