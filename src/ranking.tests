fn places(results: [(u32, u32)]) -> List<Int?> {
  scores = results.map(((wins, losses)) => Score { wins, losses })
  scores.map(score => place(score, scores))
}

test "a greater share comes first, even with fewer wins" {
  expect places([(5, 5), (0, 3), (1, 0), (3, 1)]) == [3, 4, 1, 2]
}

test "equal shares tie, and the next place is skipped" {
  expect places([(2, 4), (3, 0), (1, 2), (0, 1), (0, 5)]) == [2, 1, 2, 4, 4]
}

test "a piece with no comparisons is unranked, and takes nobody's place" {
  expect places([(0, 0), (0, 1), (0, 0)]) == [none, 1, none]
}

test "shares that only round to the same percentage don't tie" {
  expect places([(2, 1), (67, 33)]) == [2, 1]
  expect Score { wins: 2, losses: 1 }.percent() == 67
  expect Score { wins: 1, losses: 2 }.percent() == 33
  expect Score {}.percent() is none
}
