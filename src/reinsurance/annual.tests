// Returns what's restored and its price, in a layer of 1,000 whose premium is 200.
fn restore(reinstatements: [Rate], used: Pesos, loss: Pesos) -> (Int, Int) {
  after = AnnualTerms { premium: 200, reinstatements, used }.after(loss, limit: 1000)
  (after.restored, after.premium)
}

test "the premium is pro rata to the cover that's restored" {
  expect restore([100], used: 0, loss: 0) == (0, 0)
  expect restore([100], used: 0, loss: 250) == (250, 50)
  expect restore([125], used: 0, loss: 1000) == (1000, 250)
}

test "a loss that spans two reinstatements pays each one's rate" {
  expect restore([0, 50], used: 700, loss: 800) == (800, 50)
  expect restore([100, 50], used: 700, loss: 800) == (800, 110)
}

test "the year's last limit isn't restored, or charged for" {
  expect restore([], used: 0, loss: 1000) == (0, 0)
  expect restore([100], used: 600, loss: 1000) == (400, 80)
  expect restore([100], used: 1000, loss: 1000) == (0, 0)
}

test "a premium is rounded down once, however large its factors are" {
  expect charge(3, 50, 2, 3) == 1
  largest = Int.max_value()
  expect charge(largest, 100, largest - 1, largest) == largest - 1
}
