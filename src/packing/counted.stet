// The shortest rows for a few sizes, by finding them for every smaller batch first.
//
// A batch is some number of each size. Batches are numbered as on an odometer whose first wheel
// counts the first size, so taking pieces out of one gives a lower number.
part of series

const max_count_steps = 40_000  // enough for three sizes of fifteen pieces each

fn can_count(all: [Series]) -> Bool {
  // README.md promises the least length for two sizes. An order then has at most 101 x 101 batches.
  if all.size <= 2 { return true }

  var steps = all.size * all.size
  for series in all {
    steps *= series.count + 1
    if steps > max_count_steps { return false }
  }

  true
}

// `strides` has what one piece of each size adds to a batch's number.
type Odometer { all: List<Series>, strides: List<Int>, counts: List<Int>, batch_count: Int }

fn Odometer.new(all: [Series]) -> Odometer {
  var strides = List<Int>(), batch_count = 1
  for series in all {
    strides.push(batch_count)
    batch_count *= series.count + 1
  }

  Odometer { all, strides, counts: List.filled(all.size, 0), batch_count }
}

// Moves on to the next batch, and returns the first size that it has.
fn Odometer.advance(edit self) -> Int {
  var first = 0
  while @counts[first] == @all[first].count {
    @counts[first] = 0
    first += 1
  }

  @counts[first] += 1
  first
}

// The batch that's left once a row has taken all that it can of this one.
fn Odometer.left_by(self, row: FullRow) -> Int {
  var left = 0
  for at, count in @counts { left += max(count - row.counts[at], 0) * @strides[at] }
  left
}

// The width that this batch takes as one row of this length.
fn Odometer.width_mm(self, length_mm: Int) -> Int? {
  var width_mm = 0
  for at, count in @counts {
    if count > 0 { width_mm += count * try @all[at].sides.across_mm(length_mm) }
  }

  width_mm
}

// Whether this batch's row has room for one more piece, of the size `first` or a later one.
fn Odometer.has_room(self, first: Int, length_mm: Int, gap_mm: Int) -> Bool {
  for at in first..@all.size {
    across_mm = @all[at].sides.across_mm(length_mm) else continue
    if @counts[at] < @all[at].count and across_mm <= gap_mm { return true }
  }

  false
}

data FullRow { counts: List<Int>, length_mm: Int }

// For each size, the rows that have it and no earlier size, and have no room for more. No other row
// is needed, since any of these can be left partly empty.
fn full_rows(all: [Series], width_mm: Int) -> List<List<FullRow>> {
  var rows = List.filled(all.size, List<FullRow>()), odometer = Odometer(all)
  lengths = row_lengths(all)
  for _ in 1..odometer.batch_count {
    first = odometer.advance()
    for length_mm in lengths {
      gap_mm = width_mm - (odometer.width_mm(length_mm) else continue)
      if gap_mm < 0 { continue }
      if not odometer.has_room(first, length_mm, gap_mm) {
        rows[first].push(FullRow { counts: odometer.counts, length_mm })
      }

      break
    }
  }

  rows
}

// A batch's least length, and the batch that's left after the first of its rows.
data Shortest { length_mm: Int, left: Int }

fn counted_patterns(all: [Series], width_mm: Int) -> List<Pattern> {
  rows = full_rows(all, width_mm)
  var odometer = Odometer(all), shortest: List<Shortest> = [Shortest { length_mm: 0, left: 0 }]
  for _ in 1..odometer.batch_count {
    // The batch's first size is in some row. This tries each.
    var best: Shortest? = none
    for row in rows[odometer.advance()] {
      left = odometer.left_by(row)
      length_mm = row.length_mm + shortest[left].length_mm
      if best is not some(it) or length_mm < it.length_mm { best = Shortest { length_mm, left } }
    }

    shortest.push(best else panic("each piece fits across the roll"))
  }

  var patterns = List<Pattern>(), batch = odometer.batch_count - 1
  while batch > 0 {
    Shortest { length_mm, left } = shortest[batch]
    pieces = odometer.pieces_of(batch - left)
    patterns.push(Pattern { pieces, length_mm: length_mm - shortest[left].length_mm })
    batch = left
  }

  patterns
}

fn Odometer.pieces_of(self, batch: Int) -> List<Sides> {
  var pieces = List<Sides>()
  for at, series in @all {
    pieces.grow_by(batch / @strides[at] % (series.count + 1), series.sides)
  }

  pieces
}
