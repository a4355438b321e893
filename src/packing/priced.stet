// Short rows for any number of sizes. Each size has a price, and the row that's worth the most for
// its length is cut first. That can leave awkward pieces over, so the prices are corrected to what
// each size really cost, and it starts again. This is known as sequential value correction.
part of series

// An order is packed again for most of its prints, so these keep each packing under a millisecond.
const max_rounds = 8
const max_round_steps = 5_000  // A round's work grows as the square of the number of sizes.
const max_row_tries = 16

// So many pieces of the size at this position.
data Share { at: Int, count: Int }

// A row, and how many times it's cut.
data Run { shares: List<Share>, length_mm: Int, times: Int }

// Returns the best of a few rounds, which may not be the shortest. Its rows have each piece once.
fn priced_runs(all: [Series], width_mm: Int) -> List<Run> {
  // A price is a length of roll. At first it supposes that nothing is wasted.
  var prices = all.map(series => F64(series.sides.short_mm * series.sides.long_mm) / F64(width_mm))
  var rounds = List<List<Run>>()
  for _ in 0..(max_round_steps / (all.size * all.size)).clamp(1, max_rounds) {
    runs = runs_at(prices, all, width_mm)
    prices = corrected(prices, all, runs)
    rounds.push(runs)
  }

  rounds.min_by(runs => runs.sum(run => run.length_mm * run.times)) else panic("there's a round")
}

// Moves each price halfway to the size's average part of the rows that it was in.
fn corrected(prices: [F64], all: [Series], runs: [Run]) -> List<F64> {
  var costs = List.filled(all.size, 0.0)
  for run in runs {
    worth = run.shares.sum(share => prices[share.at] * F64(share.count))
    for Share { at, count } in run.shares {
      costs[at] += F64(run.length_mm * run.times) * prices[at] * F64(count) / worth
    }
  }

  List.filled_by(all.size, at => (prices[at] + costs[at] / F64(all[at].count)) / 2.0)
}

// One way of turning the size at this position. It's the narrowest way in a row whose length is at
// least `along_mm` and less than `until_mm`. `density` is its price for each millimeter across.
data Turn { at: Int, across_mm: Int, along_mm: Int, until_mm: Int, density: F64 }

// From the densest.
fn turns_of(prices: [F64], all: [Series], width_mm: Int) -> List<Turn> {
  var turns = List<Turn>()
  for at, series in all {
    var until_mm = Int.max_value()
    for along_mm in [series.sides.long_mm, series.sides.short_mm] {
      across_mm = series.sides.across_mm(along_mm) else panic("a row as long as a side holds it")
      if across_mm <= width_mm and along_mm < until_mm {
        turns.push(Turn { at, across_mm, along_mm, until_mm, density: prices[at] / F64(across_mm) })
      }

      until_mm = along_mm
    }
  }

  turns.sorted_by(turn => -turn.density)
}

// The best row that's been found of one length, and what each millimeter of it is worth.
data Candidate { length_mm: Int, shares: List<Share>, rate: F64 }

fn is_better(row: Candidate, other: Candidate) -> Bool { row.rate > other.rate }

fn runs_at(prices: [F64], all: [Series], width_mm: Int) -> List<Run> {
  var turns = turns_of(prices, all, width_mm), left = all.map(series => series.count)
  var candidates = Heap<Candidate>(), runs = List<Run>()
  for length_mm in row_lengths(all) {
    if best_row(turns, left, length_mm, width_mm) is some(row) { candidates.push(row, is_better) }
  }

  // Rows only get worse as pieces are used, so a candidate isn't renewed until it's on top.
  while candidates.pop(is_better) is some(Candidate { length_mm, shares, .. }) {
    times = shares.map(share => left[share.at] / share.count).min() else panic("a row has a piece")
    if times > 0 {
      for share in shares { left[share.at] -= share.count * times }
      turns.retain(turn => left[turn.at] > 0)
      runs.push(Run { shares, length_mm, times })
    }

    if best_row(turns, left, length_mm, width_mm) is some(row) { candidates.push(row, is_better) }
  }

  runs
}

// Returns none if no piece that's left is just this long.
fn best_row(turns: [Turn], left: [Int], length_mm: Int, width_mm: Int) -> Candidate? {
  longest = try turns.first_where(turn => turn.along_mm == length_mm)
  neighbors = turns.filter(turn => turn.along_mm <= length_mm < turn.until_mm)
  var search = RowSearch { taken: longest.at }
  search.fill(neighbors, left, width_mm - longest.across_mm, 0.0)

  var shares = take search.best
  if edit shares.first_where(share => share.at == longest.at) is some(share) {
    share.count += 1
  } else {
    shares.push(Share { at: longest.at, count: 1 })
  }

  worth = search.best_worth + longest.density * F64(longest.across_mm)
  Candidate { length_mm, shares, rate: worth / F64(length_mm) }
}

// Looks for the pieces that are worth the most beside one piece of the size `taken`.
type RowSearch {
  taken: Int,
  row: List<Share> = [],
  best: List<Share> = [],
  best_worth: F64 = 0.0,
  tries: Int = 0,
}

// `worth` is that of `row`.
fn RowSearch.fill(edit self, turns: [Turn], left: [Int], gap_mm: Int, worth: F64) {
  claim terminates

  for done, Turn { at, across_mm, density, .. } in turns {
    if across_mm > gap_mm { continue }
    if worth + density * F64(gap_mm) <= @best_worth { break }
    for count in reverse 1..=min(gap_mm / across_mm, left[at] - Int(at == @taken)) {
      if @tries >= max_row_tries { return }
      used_mm = count * across_mm
      @row.push(Share { at, count })

      // allow(deep-input): each call takes another size, and an order has at most 200.
      @fill(turns[done + 1..], left, gap_mm - used_mm, worth + density * F64(used_mm))
      _ = @row.pop()
      @tries += 1
    }
  }

  if worth > @best_worth {
    @best = @row
    @best_worth = worth
  }
}
