fn fitted(kind: Kind, direction: Direction) -> List<Int> {
  [-40, -5, -4, -3, -2, -1, 0, 1, 2, 3, 4, 5, 40].filter(it => Pattern { kind, direction }.fits(it))
}

test "each kind fits the intervals that its name says" {
  expect fitted(:repeat, :either) == [0]
  expect fitted(:step, :either) == [-1, 1]
  expect fitted(:skip, :down) == [-2]
  expect fitted(:leap, :either) == [-40, -5, -4, -3, 3, 4, 5, 40]
  expect fitted(:wide_leap, :either) == [-40, -5, 5, 40]
  expect fitted(:anything, :up) == [1, 2, 3, 4, 5, 40]
  expect fitted(:anything, :either).size == 13
}

test "a repeated note ignores a direction that's left over" {
  expect fitted(:repeat, :down) == [0]
  expect Pattern { kind: :repeat, direction: :down }.describe() == "a repeated note"
}

expect Pattern { kind: :leap, direction: :up }.describe() == "a leap up"
expect Kind.all.map(kind => Pattern { kind }.breadth()) == [15, 1, 2, 2, 10, 6]
