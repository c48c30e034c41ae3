// Groups of rows that match on some fields, and how to refine them by one more field.

import ./column { Row }

// A row that matches no other can't break a rule, so it's left out. That makes the groups shrink
// quickly as fields are added. Each group's rows are in ascending order.
pub type Groups {
  // The groups, end to end.
  rows: List<Row>,
  // Where each group ends in `rows`.
  ends: List<Size>,
}

// Working space, with a counter for each code. The counters are all 0 between uses, so the work on
// a group is in proportion to its size, and not to the table's.
pub type Tally { counts: List<Size>, seen: List<Row> }

pub fn Tally.new(row_count: Size) -> Tally { Tally { counts: List.filled(row_count, 0), seen: [] } }

// Counts a row with this code, and returns how many there have been.
pub fn Tally.add(edit self, code: Row) -> Size {
  if @counts[code] == 0 { @seen.push(code) }
  @counts[code] += 1
  @counts[code]
}

pub fn Tally.count(self, code: Row) -> Size { @counts[code] }

pub fn Tally.clear(edit self) {
  for code in @seen { @counts[code] = 0 }
  @seen.clear()
}

// The grouping by no fields, on which every row matches every other.
pub fn Groups.whole(row_count: Size) -> Groups {
  if row_count < 2 { return Groups { rows: [], ends: [] } }
  Groups { rows: List.filled_by(row_count, row => Row(row)), ends: [row_count] }
}

pub fn Groups.count(self) -> Size { @ends.size }

pub fn Groups.group(self, index: Int) -> [Row] {
  @rows[if index == 0 { 0 } else { @ends[index - 1] }..@ends[index]]
}

// How many rows are in a group.
pub fn Groups.size(self) -> Size { @rows.size }

// The first `size` rows, still in their groups. The last group may be cut short.
pub fn Groups.sample(self, size: Size) -> Groups {
  require 0 < size <= @size()

  var ends = List<Size>()
  for end in @ends {
    if end >= size { break }
    ends.push(end)
  }

  ends.push(size)
  Groups { rows: copy @rows[..size], ends }
}

// Splits each group by one more field, whose codes are given.
pub fn Groups.refined(self, codes: [Row], edit tally: Tally) -> Groups {
  // These reads miss the cache. In a loop of their own, many of them can wait at once.
  gathered = @rows.map(row => codes[row])

  var refined = Groups { rows: [], ends: [] }, start = 0
  for end in @ends {
    refined.add_parts(@rows[start..end], gathered[start..end], edit tally)
    start = end
  }

  refined
}

// Adds the parts that a group splits into, by a counting sort. There's a code for each of its rows.
fn Groups.add_parts(edit self, group: [Row], codes: [Row], edit tally: Tally) {
  for code in codes { _ = tally.add(code) }

  // Each count becomes the end of its part, or 0 if the part is a single row.
  var end = @rows.size
  for code in tally.seen {
    if tally.counts[code] == 1 {
      tally.counts[code] = 0
    } else {
      end += tally.counts[code]
      tally.counts[code] = end
      @ends.push(end)
    }
  }

  // The parts are filled from their ends, which keeps their rows in order.
  @rows.grow_to(end, 0)
  for at, row in reverse group {
    edit place = tally.counts[codes[at]]
    if place > 0 {
      place -= 1
      @rows[place] = row
    }
  }

  tally.clear()
}
