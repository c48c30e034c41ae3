// Working space, with a counter for each code, and the steps of a counting sort that uses it.

import ./column { Row }

// Clearing resets only the counters that were used, so the work on a group is in proportion to its
// size, and not to the table's.
pub type Tally { counts: List<Size>, pub readonly seen: List<Row> }
  claim every code: Row { @at(code) == 0 or @seen.has(code) }
  claim every code in @seen { code < @capacity() }

// There's a counter for each code below this.
pub spec fn Tally.capacity(self) -> Int { @counts.size }

pub spec fn Tally.at(self, code: Row) -> Int {
  if code < @counts.size { @counts[code] } else { 0 }
}

// Whether each code that has been seen has a count, and is listed once.
pub spec fn Tally.is_counting(self) -> Bool {
  @seen.all_distinct(code => code) and every code in @seen { @at(code) > 0 }
}

pub fn Tally.new(row_count: Size) -> Tally {
  claim result.capacity() == row_count

  Tally { counts: List.filled(row_count, 0), seen: [] }
}

// Counts a row with this code, and returns how many there have been.
pub fn Tally.add(edit self, code: Row) -> Size {
  proved require code < @capacity() and @at(code) < Size.largest()
  claim result == @at(code)
  claim every other: Row { @at(other) == (old self).at(other) + Int(other == code) }
  claim if (old self).is_counting() { @is_counting() }

  if @counts[code] == 0 { @seen.push(code) }
  @counts[code] += 1
  @counts[code]
}

pub fn Tally.count(self, code: Row) -> Size {
  proved require code < @capacity()
  claim result == @at(code)

  @counts[code]
}

pub fn Tally.clear(edit self) {
  claim @seen.size == 0

  for code in @seen { @counts[code] = 0 }
  @seen.clear()
}

// The codes that more than one row has.
pub spec fn Tally.shared_codes(self) -> [Row] { @seen.filter(code => @at(code) > 1) }

pub spec fn start_of(ends: [Size], index: Int) -> Int {
  if 0 < index <= ends.size { ends[index - 1] } else { 0 }
}

// Gives each shared code a stretch of places, one for each of its rows, and returns how many places
// there are. Its counter becomes the end of its stretch, and the other counters become 0. Each end
// is also pushed onto `ends`, plus `start`.
pub fn Tally.lay_out(edit self, start: Size, edit ends: List<Size>) -> Size {
  spec shared = (old self).shared_codes()
  spec base = old ends.size

  proved require @is_counting() and start == start_of(ends, ends.size)
  proved require start + @seen.sum(code => @at(code)) <= Size.largest()
  claim ends.size == base + shared.size and ends[..base] == old ends
  claim start_of(ends, ends.size) == start + result
  claim every k, code in shared {
    ends[base + k] == start + @at(code)
      and ends[base + k] == start_of(ends, base + k) + (old self).at(code)
  }

  claim every code: Row {
    if (old self).at(code) > 1 {
      (old self).at(code) <= @at(code) <= result
    } else {
      @at(code) == 0
    }
  }

  claim every a: Row {
    every b: Row {
      if a != b and 0 < @at(a) <= @at(b) { @at(a) <= @at(b) - (old self).at(b) }
    }
  }

  var end = 0
  spec before = self
  for at, code in @seen {
    spec done = @seen[..at].filter(it => before.at(it) > 1)

    invariant ends.size == base + done.size and ends[..base] == old ends
    invariant end <= @seen[..at].sum(it => before.at(it))
    invariant end >= 0 and start_of(ends, ends.size) == start + end
    invariant every k, it in done {
      ends[base + k] == start + @at(it)
        and ends[base + k] == start_of(ends, base + k) + before.at(it)
    }

    invariant every it: Row {
      if not @seen[..at].has(it) {
        @at(it) == before.at(it)
      } else if before.at(it) > 1 {
        before.at(it) <= @at(it) <= end
      } else {
        @at(it) == 0
      }
    }

    invariant every a in @seen[..at] {
      every b in @seen[..at] {
        if a != b and 0 < @at(a) <= @at(b) { @at(a) <= @at(b) - before.at(b) }
      }
    }

    if @counts[code] == 1 {
      @counts[code] = 0
    } else {
      end += @counts[code]
      @counts[code] = end
      ends.push(start + end)
    }
  }

  end
}

// The rows that have this code, in order. There's a code for each row.
pub spec fn rows_with(rows: [Row], codes: [Row], code: Row) -> [Row] {
  decreases rows.size
  claim if rows.size == codes.size { result.size == codes.count_of(code) }

  if rows.size == 0 or codes.size == 0 { return [] }
  rest = rows_with(rows[1..], codes[1..], code)
  if codes[0] == code { [rows[0]] + rest } else { rest }
}

// Whether the places that end at `end` hold these rows.
pub spec fn ends_with_at(places: [Row], end: Int, rows: [Row]) -> Bool {
  rows.size <= end <= places.size
    and every p in end - rows.size..end { places[p] == rows[p - (end - rows.size)] }
}

// Puts each row in the stretch that was laid out for its code, if there is one.
pub fn Tally.place(edit self, rows: [Row], codes: [Row], edit places: [Row]) {
  require rows.size == codes.size
  proved require every code in codes { code < @capacity() }
  proved require every code: Row {
    @at(code) == 0 or codes.count_of(code) <= @at(code) <= places.size
  }

  proved require every a: Row {
    every b: Row {
      if a != b and 0 < @at(a) <= @at(b) { @at(a) <= @at(b) - codes.count_of(b) }
    }
  }

  claim every code: Row {
    (old self).at(code) == 0
      or ends_with_at(places, (old self).at(code), rows_with(rows, codes, code))
  }

  // The stretches are filled from their ends, which keeps their rows in order.
  spec before = self
  for at, row in reverse rows {
    invariant every code: Row {
      @at(code)
        == if before.at(code) == 0 { 0 } else { before.at(code) - codes[at..].count_of(code) }
    }

    invariant every code: Row {
      before.at(code) == 0
        or ends_with_at(places, before.at(code), rows_with(rows[at..], codes[at..], code))
    }

    edit place = @counts[codes[at]]
    if place > 0 {
      place -= 1
      places[place] = row
    }
  }
}
