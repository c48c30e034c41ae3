fn column_of(cells: [Text?]) -> Column {
  var column = Column.new(:distinct)
  for cell in cells { column.push(cell) }
  column
}

// The first two rows match on both fields, and the last two only on the first.
fn zips_and_cities() -> List<Column> {
  zips = column_of(["1", "1", "2", "2"])
  cities = column_of(["Oslo", "Oslo", "Rome", "Roma"])
  [zips, cities, column_of([none, none, none, none])]
}

test "a group of copies is skipped for a target that they match on, and not for a key" {
  columns = zips_and_cities()
  var scanner = Scanner.new(columns)
  copies = Copies.new([0, 1], edit scanner)
  by_zip = scanner.grouped_by([0])
  sifted = copies.sift(by_zip, scanner)
  for_city = copies.groups_to_check(sifted, 1)
  expect for_city.count() == 1 and for_city.group(0) == [2, 3]
  expect copies.groups_to_check(sifted, scanner.key_target()).count() == 2
  expect sifted.all().count() == 2
}

test "if there are no copies, every target is checked in all the groups" {
  columns = zips_and_cities()
  var scanner = Scanner.new(columns)
  copies = Copies.new([0, 1, scanner.key_target()], edit scanner)
  by_zip = scanner.grouped_by([0])
  expect copies.varied_in(by_zip, scanner) is none
  sifted = copies.sift(by_zip, scanner)
  expect copies.groups_to_check(sifted, each(0..3)).count() == 2
}
