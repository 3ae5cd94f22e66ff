test "a portion is rounded down" {
  expect portion(100, 1, 3) == 33
  expect portion(101, 2, 3) == 67
  expect portion(Int.max_value(), whole, whole) == Int.max_value()
}

test "a portion can be rounded up" {
  expect portion_up(100, 1, 3) == 34
  expect portion_up(99, 1, 3) == 33
  expect portion_up(Int.max_value(), whole, whole) == Int.max_value()
}

test "a spare peso goes to the part that lost the most, and then to the earlier one" {
  expect apportion(10, [1, 2]) == [3, 7]
  expect apportion(100, [1, 1, 1]) == [34, 33, 33]
  expect apportion(1, [0, 1, 1]) == [0, 1, 0]
}

test "nothing can be divided among nobody" {
  expect apportion(0, []) == []
  expect apportion(0, [0, 0]) == [0, 0]
}

test "the largest amount is divided exactly" {
  largest = Int.max_value()
  expect apportion(largest - 1, [largest - 1, 1]) == [largest - 2, 1]
}
