test "each hour goes to the largest gap, and a tie to the family that's first" {
  result = spread(6, [3, 6, 1, 4])
  expect result.turns.map(turn => turn.family) == [1, 1, 1, 3, 0, 1]
  expect result.remaining == [2, 2, 1, 3]
}

test "a gap of less than an hour takes only that much, and leaves the rest for others" {
  result = spread(2, [0.5, 1.75])
  expect result.turns.map(turn => turn.hours) == [1, 0.75, 0.25]
  expect result.remaining == [0.25, 0]
}

test "nothing moves if the pool is empty, or if nobody is short" {
  expect spread(0, [4]).turns.is_empty()
  expect spread(4, []).turns.is_empty()
  expect spread(4, [0, 0]).turns.is_empty()
}

test "a pool that's larger than the need covers everyone" {
  expect spread(100, [2.25, 0, 7]).remaining == [0, 0, 0]
}
