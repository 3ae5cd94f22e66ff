test "a portion is rounded down" {
  expect portion(100, 1, 3) == 33
  expect portion(101, 2, 3) == 67
  expect portion(Int.max_value(), whole, whole) == Int.max_value()
}

test "a spare peso goes to the part that lost the most, and then to the earlier one" {
  expect apportion(10, [1, 2]) == [3, 7]
  expect apportion(100, [1, 1, 1]) == [34, 33, 33]
  expect apportion(1, [0, 1, 1]) == [0, 1, 0]
}

test "nothing can be divided among nobody" {
  expect apportion(0, []) == []
  expect apportion(0, [0, 0]) == [0, 0]
}

test "the largest amount is divided exactly" {
  largest = Int.max_value()
  expect apportion(largest - 1, [largest - 1, 1]) == [largest - 2, 1]
}

test "room changes nothing while every part fits" {
  expect apportion_within(300, [200, 800], room: each([60, 240], [200, 240], [60, 800]))
    == [60, 240]
  expect apportion_within(2, [1, 1, 1], room: [1, 1, 0]) == [1, 1, 0]
  expect apportion_within(0, [], room: []) == []
}

test "what doesn't fit goes to the others, in proportion to the room that they still have" {
  expect apportion_within(300, [200, 800], room: [200, 200]) == [100, 200]
  expect apportion_within(90, [1000, 1000, 1000], room: [0, 40, 80]) == [0, 35, 55]
  expect apportion_within(1, [1, 1, 1], room: [0, 1, 1]) == [0, 1, 0]
}
