import ./samples { house }

test "the losses are added up" {
  expect Losses([house("a", 5), house("b", 0), house("c", 7)]).total == 12
  expect Losses([]).total == 0
}

test "a building can't be listed twice" {
  expect Losses([house("a", 5), house("b", 1), house("a", 7)]) fails :repeated_building("a")
}

test "a total that's too large to hold is refused" {
  largest = Int.max_value()
  expect Losses([house("a", largest - 1), house("b", 1)]).total == largest
  expect Losses([house("a", largest), house("b", 1)]) fails :total_too_large
}
