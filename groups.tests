fn Groups.listed(self) -> List<List<Row>> { List.filled_by(@count(), index => copy @group(index)) }

test "refining splits the groups, and drops the rows that are left alone" {
  var tally = Tally.new(7)
  by_one = Groups.whole(7).refined([0, 1, 0, 3, 1, 0, 1], edit tally)
  expect by_one.listed() == [[0, 2, 5], [1, 4, 6]]
  expect by_one.refined([0, 0, 2, 0, 0, 0, 0], edit tally).listed() == [[0, 5], [1, 4, 6]]
}

test "a sample has rows from all through a huge group, and from the small ones, wherever it is" {
  first_small = each(0, 9900)
  codes =
    List.filled_by(10_000, row => Row(if 0 <= row - first_small < 100 { 1 + row % 5 } else { 0 }))
  var tally = Tally.new(6)
  sample = Groups.whole(codes.size).refined(codes, edit tally).sample(256)
  expect sample.size() <= 256 and sample.count() == 6
  expect sample.listed().all(group => group.all(row => codes[row] == codes[group[0]]))
  expect Set.of(sample.rows.map(row => (row / 1000, row % 2))).size == 20
}

expect Groups.whole(0).count() == 0 and Groups.whole(1).count() == 0

type Code = Int where 0 <= it < 4

test "the groups are the sets of rows that match, in either order of refining" (
  pairs: List<(Code, Code)>,
) {
  var expected = List<List<Row>>()
  for pair in pairs {
    twins = List.filled_by(pairs.size, row => Row(row)).filter(row => pairs[row] == pair)
    if twins.size >= 2 { expected.push_unique(twins) }
  }

  left = pairs.map(pair => Row(pair.0))
  right = pairs.map(pair => Row(pair.1))
  var tally = Tally.new(4)
  for (first, second) in [(left, right), (right, left)] {
    groups = Groups.whole(pairs.size).refined(first, edit tally).refined(second, edit tally)
    expect groups.listed().sorted() == expected.sorted()
  }
}
