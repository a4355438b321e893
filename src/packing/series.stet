// Plans rows for an endless roll of one width. It counts the pieces of each size and doesn't tell
// them apart, so it suits a long list. choosing.stet says when each of its two ways is used.
part counted, priced

import /src/pieces { Sides }

// The pieces of one size.
data Series { sides: Sides, count: Int }

// A row, with an entry in `pieces` for each piece.
pub data Pattern { pieces: List<Sides>, length_mm: Int }

pub fn Pattern.width_mm(self) -> Int {
  @pieces.sum(sides => sides.across_mm(@length_mm) else panic("a row is as long as its pieces"))
}

// Returns rows that hold all of the pieces, except those that are wider than the roll. They're the
// shortest there are if the pieces are of two sizes, or are few enough to count.
pub fn patterns_for(pieces: [Sides], width_mm: Int) -> List<Pattern> {
  var all = series_of(pieces.filter(sides => sides.short_mm <= width_mm))
  if can_count(all) { return counted_patterns(all, width_mm) }

  // The rows that are repeated most are kept until the rest are few enough to count.
  var runs = priced_runs(all, width_mm), patterns = List<Pattern>()
  loop {
    edit run = runs.max_by(it => it.times) else panic("each piece is in a run")
    run.times -= 1
    for share in run.shares { all[share.at].count -= share.count }
    row = run.shares.flat_map(share => List.filled(share.count, all[share.at].sides))
    patterns.push(Pattern { pieces: row, length_mm: run.length_mm })

    rest = all.filter(series => series.count > 0)
    if can_count(rest) { return patterns + counted_patterns(rest, width_mm) }
  }
}

fn series_of(pieces: [Sides]) -> List<Series> {
  var counts = Map<Sides, Int>()
  for sides in pieces { counts.increment(sides) }
  counts.map((sides, count) => Series { sides, count })
}

// A row is as long as a side of one of its pieces. These go from the shortest.
fn row_lengths(all: [Series]) -> List<Int> {
  var lengths = List<Int>()
  for series in all {
    lengths.extend([series.sides.short_mm, series.sides.long_mm])
  }

  lengths.sort()
  lengths.dedup()
  lengths
}
