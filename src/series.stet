// Plans rows for an endless roll of one width. It counts the pieces of each size and doesn't tell
// them apart, so it suits a long list.
part counted

// A piece's size, whichever way it's turned.
pub data Sides { short_mm: Int, long_mm: Int }

// The least width that it takes in a row of this length.
fn Sides.across_mm(self, length_mm: Int) -> Int? {
  if @long_mm <= length_mm { @short_mm } else if @short_mm <= length_mm { @long_mm } else { none }
}

// The pieces of one size.
data Series { sides: Sides, count: Int }

// A row, with an entry in `pieces` for each piece.
pub data Pattern { pieces: List<Sides>, length_mm: Int }

pub fn Pattern.width_mm(self) -> Int {
  @pieces.sum(sides => sides.across_mm(@length_mm) else panic("a row is as long as its pieces"))
}

// Returns the shortest rows that hold the pieces, or no rows if there are too many sizes to search.
// It leaves out the pieces that are wider than the roll.
pub fn plan(pieces: [Sides], width_mm: Int) -> List<Pattern> {
  all = series_of(pieces.filter(sides => sides.short_mm <= width_mm))
  if can_search(all) { shortest_rows(all, width_mm) } else { [] }
}

fn series_of(pieces: [Sides]) -> List<Series> {
  var counts = Map<Sides, Int>()
  for sides in pieces { counts.increment(sides) }
  counts.map((sides, count) => Series { sides, count })
}

// A row is as long as a side of one of its pieces. These go from the shortest.
fn row_lengths(all: [Series]) -> List<Int> {
  var lengths = List<Int>()
  for series in all {
    lengths.extend([series.sides.short_mm, series.sides.long_mm])
  }

  lengths.sort()
  lengths.dedup()
  lengths
}
