import ./samples { layer }

test "a slice starts above the attachment and stops at the limit" {
  hundred = layer(100, attachment: 50)
  expect [0, 50, 51, 150, 151].map(loss => hundred.slice(loss)) == [0, 0, 1, 100, 100]
}

test "a tower's layers may touch or leave a gap, but not overlap or go downward" {
  low = layer(100, attachment: 50)
  expect Tower.of([low, layer(10, attachment: 150), layer(10, attachment: 500)]) is not none
  expect Tower.of([low, layer(10, attachment: 149)]) is none
  expect Tower.of([low, layer(10, attachment: 0)]) is none
}
