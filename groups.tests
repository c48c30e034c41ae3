fn Groups.listed(self) -> List<List<Row>> { List.filled_by(@count(), index => copy @group(index)) }

test "refining splits the groups, and drops the rows that are left alone" {
  var tally = Tally.new(7)
  by_one = Groups.whole(7).refined([0, 1, 0, 3, 1, 0, 1], edit tally)
  expect by_one.listed() == [[0, 2, 5], [1, 4, 6]]
  expect by_one.refined([0, 0, 2, 0, 0, 0, 0], edit tally).listed() == [[0, 5], [1, 4, 6]]
}

test "a sample is the first rows, in their groups" {
  var tally = Tally.new(7)
  groups = Groups.whole(7).refined([0, 1, 0, 3, 1, 0, 1], edit tally)
  expect groups.sample(3).listed() == [[0, 2, 5]]
  expect groups.sample(4).listed() == [[0, 2, 5], [1]]
  expect groups.sample(6).listed() == groups.listed()
}

expect Groups.whole(0).count() == 0 and Groups.whole(1).count() == 0

type Code = Int where 0 <= it < 4

test "the groups are the sets of rows that match, in either order of refining" (
  pairs: List<(Code, Code)>,
) {
  var expected = List<List<Row>>()
  for pair in pairs {
    twins = List.filled_by(pairs.size, row => Row(row)).filter(row => pairs[row] == pair)
    if twins.size >= 2 { expected.push_unique(twins) }
  }

  left = pairs.map(pair => Row(pair.0))
  right = pairs.map(pair => Row(pair.1))
  var tally = Tally.new(4)
  for (first, second) in [(left, right), (right, left)] {
    groups = Groups.whole(pairs.size).refined(first, edit tally).refined(second, edit tally)
    expect groups.listed().sorted() == expected.sorted()
  }
}
