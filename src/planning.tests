import random
import ./paper { Side }
import ./planning/jobs {
  AnyPrint, Job, Short, Sides, Small, few_sizes, long_job, long_mixed_job, on_matte, ordinary_rolls,
  ordinary_width, random_prints, ranked, roll, with_ids,
}

fn Layout.accepted(self) -> List<Int> {
  @rows.flat_map(row => row.strip.placements.map(placed => placed.print.rank)).sorted()
}

fn Layout.reasons(self) -> List<Reason> { @left_out.map(left_out => left_out.reason) }

test "an allowance of exactly the length is enough" {
  (prints, rolls) = (ranked([("matte", 500, 400)]), with_ids([roll("matte", 610, 5_000)]))
  expect plan(prints, rolls, 400).accepted() == [1]
  expect plan(prints, rolls, 399).reasons() == [:over_allowance]
}

test "a print that's over the allowance is skipped, and smaller ones below it are still taken" {
  prints =
    ranked([("matte", 400, 400), ("matte", 600, 600), ("matte", 200, 400), ("matte", 50, 50)])
  layout = plan(prints, with_ids([roll("matte", 610, 5_000)]), 450)
  expect layout.accepted() == [1, 3, 4] and layout.length_mm() == 450
}

test "one allowance covers every paper, and papers never share a row" {
  rolls = with_ids([roll("matte", 610, 5_000), roll("gloss", 610, 5_000)])
  prints = ranked([("gloss", 100, 100), ("matte", 100, 100)])
  expect plan(prints, rolls, 200).rows.map(row => row.roll) == ["roll 1", "roll 0"]
  expect plan(prints, rolls, 199).accepted() == [1]
}

test "each print that's left out has its reason" {
  rolls = with_ids([roll("matte", 610, 500), Roll { ..roll("gloss", 610, 500), used_mm: 500 }])
  prints = ranked([("silk", 1, 1), ("matte", 611, 611), ("matte", 600, 501), ("gloss", 1, 1)])
  expect plan(prints, rolls, 5_000).reasons()
    == [:unknown_paper, :too_wide, :out_of_paper, :out_of_paper]
}

test "nothing is accepted from no list, no rolls or no allowance" {
  (prints, rolls) = (ranked([("matte", 1, 1)]), with_ids([roll("matte", 610, 500)]))
  expect plan([], rolls, 9).rows.is_empty() and plan(prints, [], 9).rows.is_empty()
  expect plan(prints, rolls, 0).rows.is_empty()
}

test "earlier prints are turned and regrouped to make room" {
  rolls = with_ids([roll("matte", 610, 5_000)])
  expect plan(ranked(List.filled(3, ("matte", 200, 300))), rolls, 300).accepted() == [1, 2, 3]
  expect plan(ranked(List.filled(4, ("matte", 200, 300))), rolls, 400).accepted() == [1, 2, 3, 4]
}

test "a small print gives up the end of the wide roll to one that needs it" {
  rolls = with_ids([roll("matte", 1_118, 800), roll("matte", 610, 5_000)])
  layout = plan(ranked([("matte", 500, 500), ("matte", 1_100, 800)]), rolls, 5_000)
  expect layout.accepted() == [1, 2] and layout.length_mm() == 1_300
}

test "a small print isn't left out for a larger one that ranks below it" {
  prints = on_matte([
    (300, 450),
    (400, 500),
    (200, 300),
    (130, 180),
    (300, 300),
    (240, 300),
    (130, 180),
    (300, 450),
    (240, 300),
    (200, 250),
    (200, 250),
    (300, 400),
  ])

  layout = plan(prints, with_ids([roll("matte", 914, 30_000)]), 1_200)
  expect layout.accepted().first_items(11) == [1, 2, 3, 4, 5, 6, 7, 8, 9, 10, 11]
}

test "twelve prints of one size go in three full rows, if the allowance only covers that" {
  prints = on_matte(List.filled(12, (200, 250)))
  layout = plan(prints, with_ids([roll("matte", 1_118, 30_000)]), 600)
  expect layout.accepted().size == 12
}

// It would cost 5,588 mm without the case for one size in `densest_shelf`.
test "a series that outlasts the wide roll gets a short mix of upright and turned rows" {
  rolls = with_ids([roll("matte", 1_524, 1_600), roll("matte", 1_118, 30_000)])
  layout = plan(on_matte(List.filled(37, (355, 494))), rolls, 30_000)
  expect layout.left_out.is_empty() and layout.length_mm() == 5_511
}

fn expect_sound(job: Job) {
  layout = plan(job.prints(), job.rolls(), job.budget)
  expect layout.length_mm() <= job.budget

  for (id, stocked) in job.rolls() {
    strips = layout.rows.filter(row => row.roll == id).map(row => row.strip)
    expect strips.sum(strip => strip.length_mm) <= stocked.length_mm
    for strip in strips {
      expect 0 < strip.width_mm <= stocked.width_mm
      expect strip.placements.all(placed => placed.print.paper == stocked.paper)
    }
  }

  ranks = layout.accepted() + layout.left_out.map(left_out => left_out.print.rank)
  expect ranks.sorted() == job.prints().map(print => print.rank)
}

// A print that a shorter list gets is only lost from a longer one if a higher print is gained.
fn expect_ranks_kept(job: Job) {
  var before = List<Int>()
  for count in 0..=job.wanted.size {
    accepted = plan(job.prints()[..count], job.rolls(), job.budget).accepted()
    gained = accepted.filter(rank => not before.has(rank))
    expect before.all(rank => accepted.has(rank) or gained.any(higher => higher < rank))
    before = accepted
  }
}

// No print that's left out would fit beside a row for nothing, or could have had a row of its own
// on what's left of the rolls and the allowance.
fn expect_allowance_used(job: Job) {
  (layout, rolls) = (plan(job.prints(), job.rolls(), job.budget), Map.of_pairs(job.rolls()))
  for LeftOut { print, .. } in layout.left_out {
    (a, b) = (print.width_mm + 2 * print.border_mm, print.height_mm + 2 * print.border_mm)
    for id, stocked in rolls {
      if stocked.paper != print.paper { continue }
      used = layout.rows.sum(row => if row.roll == id { row.strip.length_mm } else { 0 })
      length = min(stocked.length_mm - used, job.budget - layout.length_mm())
      expect (a > stocked.width_mm or b > length) and (b > stocked.width_mm or a > length)
    }

    for row in layout.rows {
      stocked = rolls.get(row.roll) else panic("the roll is one of the job's")
      if stocked.paper != print.paper { continue }
      (gap, length) = (stocked.width_mm - row.strip.width_mm, row.strip.length_mm)
      expect (a > gap or b > length) and (b > gap or a > length)
    }
  }
}

// No print that's left out could join a row, or start one, if the prints that rank below it were
// taken out of the layout.
fn expect_no_place_taken(job: Job) {
  (layout, rolls) = (plan(job.prints(), job.rolls(), job.budget), job.rolls())
  for LeftOut { print, .. } in layout.left_out {
    rows = layout.rows.map(row => {
      higher = row.strip.placements.filter(placed => placed.print.rank < print.rank)
      ModelRow {
        roll: rolls.find_where(((id, _)) => id == row.roll) else panic("it's one of the job's"),
        width: higher.sum(placed => placed.across_mm()),
        length: higher.map(placed => placed.along_mm()).max() else 0,
      }
    })

    if model_shortest([print], rolls, rows) is some(length) { expect length > job.budget }
  }
}

// No row would fit on what's left of a narrower roll, or of one as wide that's nearer its end.
fn expect_wide_rolls_spared(job: Job) {
  layout = plan(job.prints(), job.rolls(), job.budget)
  rolls = job.rolls().map(((id, stocked)) => {
    used_mm = layout.rows.sum(row => if row.roll == id { row.strip.length_mm } else { 0 })
    (id, Roll { ..stocked, used_mm })
  })

  for row in layout.rows {
    (_, own) =
      rolls.first_where(((id, _)) => id == row.roll) else panic("the roll is one of the job's")
    for (id, other) in rolls {
      if id == row.roll or other.paper != own.paper { continue }
      if row.strip.width_mm > other.width_mm or row.strip.length_mm > other.left_mm() { continue }
      expect (own.width_mm, own.left_mm() + row.strip.length_mm)
        <= (other.width_mm, other.left_mm())
    }
  }
}

test "a layout fits its rolls and its allowance, and accounts for each print once" (job: Job) {
  expect_sound(job)
}

test "a lower print never pushes out a higher one" (job: Job) { expect_ranks_kept(job) }

test "a print is never left out while there is plainly room for it" (job: Job) {
  expect_allowance_used(job)
}

test "a row is on the narrowest roll that holds it, and of those the nearest its end" (job: Job) {
  expect_wide_rolls_spared(job)
}

test "the same four rules hold for long lists" {
  set_time_limit(120s)
  for seed in 0..300 {
    job = long_job(seed)
    expect_sound(job)
    expect_allowance_used(job)
    expect_wide_rolls_spared(job)
    if seed < 20 { expect_ranks_kept(job) }
  }
}

test "a lower print never has the room that a higher one needs" (job: Job) {
  expect_no_place_taken(job)
}

test "nor does it in a long list, on one paper or two" {
  set_time_limit(120s)
  for seed in 0..600 {
    for job in [long_job(seed), long_mixed_job(seed)] {
      expect_sound(job)
      expect_no_place_taken(job)
    }
  }
}

test "an accepted print gives way once the planner finds that a higher one would have fitted" {
  job = long_job(3_568)
  expect plan(job.prints()[..19], job.rolls(), job.budget).accepted().last_items(2) == [16, 18]
  expect plan(job.prints()[..20], job.rolls(), job.budget).accepted().last_items(2) == [16, 17]
  expect_ranks_kept(job)
}

// These two are rare. A search of many jobs found them.
test "a refused print gets a gap that a later repacking opens" {
  expect_allowance_used(long_job(each(1_035, 1_290)))
}

test "a refused print gets the paper that's freed by moving rows to a narrower roll" {
  expect_allowance_used(long_job(651))
}

test "a long list of prints that tile the roll wastes nothing" {
  sizes: [(Str, Side, Side)] = [("matte", 200, 300), ("matte", 400, 600), ("matte", 150, 100)]
  prints = ranked(List.filled_by(180, at => sizes[at % 3]))
  layout = plan(prints, with_ids([roll("matte", 600, 50_000)]), 50_000)
  expect layout.left_out.is_empty() and layout.length_mm() == 60 * (100 + 400 + 25)
}

// The model: it tries each print in each row and on each roll, both ways round.
data ModelRow { roll: Int, width: Int, length: Int }

fn model_fits(rows: [ModelRow], rolls: [(Text, Roll)]) -> Bool {
  rows.all(row => {
    used = rows.sum(other => if other.roll == row.roll { other.length } else { 0 })
    row.width <= rolls[row.roll].1.width_mm and used <= rolls[row.roll].1.length_mm
  })
}

fn model_shortest(prints: [Print], rolls: [(Text, Roll)], rows: [ModelRow]) -> Int? {
  if not model_fits(rows, rolls) { return none }
  print = prints.first() else return rows.sum(row => row.length)
  (a, b) = (print.width_mm + 2 * print.border_mm, print.height_mm + 2 * print.border_mm)
  var choices = List<List<ModelRow>>()
  for (width, length) in [(a, b), (b, a)] {
    for at, (_, stocked) in rolls {
      if stocked.paper == print.paper {
        choices.push(rows + [ModelRow { roll: at, width, length }])
      }
    }

    for at, row in rows {
      if rolls[row.roll].1.paper != print.paper { continue }
      var joined = copy rows
      joined[at] = ModelRow { ..row, width: row.width + width, length: max(row.length, length) }
      choices.push(joined)
    }
  }

  choices.filter_map(choice => model_shortest(prints[1..], rolls, choice)).min()
}

test "a short list gets the same prints and the same charge as by trying every layout" (job: Job) {
  (prints, rolls) = (copy job.prints().first_items(5), copy job.rolls().first_items(3))
  var accepted = List<Print>()
  for print in prints {
    if model_shortest(accepted + [print], rolls, []) is some(length) and length <= job.budget {
      accepted.push(print)
    }
  }

  layout = plan(prints, rolls, job.budget)
  expect layout.accepted() == accepted.map(print => print.rank)
  expect layout.length_mm() == model_shortest(accepted, rolls, [])
}

// A second model, which is quick enough for ten prints on one paper. It also tries each print in
// each row both ways round, but it drops a layout as soon as it's too long, and picks rolls last.
// A row is its width and its length, and a roll is its width and what's left of it.
fn can_cut(rows: [(Int, Int)], edit rolls: List<(Int, Int)>) -> Bool {
  (width, length) = rows.first() else return true
  for at in 0..rolls.size {
    if width > rolls[at].0 or length > rolls[at].1 { continue }
    rolls[at].1 -= length
    fits = can_cut(rows[1..], edit rolls)
    rolls[at].1 += length
    if fits { return true }
  }

  false
}

type Search { rolls: List<(Int, Int)>, widest: Int, limit: Int, shortest: Int? = none }

fn Search.place(edit self, sizes: [(Int, Int)], edit rows: List<(Int, Int)>, total: Int) {
  if total > @limit { return }
  (a, b) = sizes.first() else {
    if can_cut(rows.sorted().reversed(), edit @rolls) {
      @shortest = total
      @limit = total - 1
    }

    return
  }

  for (across, along) in [(a, b), (b, a)] {
    for at in 0..rows.size {
      (width, length) = rows[at]
      if width + across > @widest { continue }
      rows[at] = (width + across, max(length, along))
      @place(sizes[1..], edit rows, total + max(along - length, 0))
      rows[at] = (width, length)
    }

    if across <= @widest {
      rows.push((across, along))
      @place(sizes[1..], edit rows, total + along)
      _ = rows.pop()
    }
  }
}

fn searched_shortest(prints: [Print], rolls: [Roll], limit: Int) -> Int? {
  sizes = prints.map(it => (it.width_mm + 2 * it.border_mm, it.height_mm + 2 * it.border_mm))
  var rows = List<(Int, Int)>()
  var search = Search {
    rolls: rolls.map(it => (Int(it.width_mm), it.length_mm - it.used_mm)),
    widest: rolls.map(it => Int(it.width_mm)).max() else 0,
    limit: min(limit, rolls.sum(it => it.length_mm - it.used_mm)),
  }

  search.place(sizes.sorted_by(((a, b)) => -a * b), edit rows, 0)
  search.shortest
}

// Goes down the list as the spec says, with the shortest layout for each paper.
fn expect_least_charge(prints: [Print], rolls: [Roll], budget_mm: Int) {
  var accepted = List<Print>(), lengths = Map<Text, Int>()
  for print in prints {
    together = accepted.filter(it => it.paper == print.paper) + [print]
    elsewhere = lengths.values().sum() - (lengths.get(print.paper) else 0)
    stock = rolls.filter(it => it.paper == print.paper)
    lengths[print.paper] = searched_shortest(together, stock, budget_mm - elsewhere) else continue
    accepted.push(print)
  }

  layout = plan(prints, with_ids(rolls), budget_mm)
  expect layout.accepted() == accepted.map(print => print.rank)
  expect layout.length_mm() == lengths.values().sum()
}

// These are wider than a long roll, so each may shorten the layout.
fn roll_ends(edit rng: random.Rng, count: Int) -> List<Roll> {
  List.filled_by(count, _ => {
    Roll { ..roll("matte", 71 + rng.below(30), 100), used_mm: 30 + rng.below(50) }
  })
}

test "ten prints get the least charge, on a long roll and up to four that are nearly finished" {
  set_time_limit(120s)
  for seed in 0..100 {
    var rng = random.new(seed)
    rolls = roll_ends(edit rng, seed % 5) + [roll("matte", 50 + rng.below(20), 1_000)]
    expect_least_charge(random_prints(edit rng, 10, ["matte"]), rolls, 1_000)
  }
}

test "ten prints get the least charge when the wide roll holds most of them" {
  set_time_limit(120s)
  for seed in 0..30 {
    var rng = random.new(seed)
    rolls = [roll("matte", 50, 150 + rng.below(80)), roll("matte", 44, 1_000)]
    expect_least_charge(random_prints(edit rng, 10, ["matte"]), rolls, 1_000)
  }
}

test "of ten prints, each is accepted if any layout has room for it on the rolls' ends" {
  set_time_limit(120s)
  for seed in 0..30 {
    var rng = random.new(seed)
    expect_least_charge(
      random_prints(edit rng, 10, ["matte"]),
      roll_ends(edit rng, 2 + seed % 3),
      1_000,
    )
  }
}

test "ten prints on each of two papers stretch a short allowance as far as any layout does" {
  set_time_limit(120s)
  for seed in 0..30 {
    var rng = random.new(seed)
    rolls = [roll("matte", 50 + rng.below(40), 1_000), roll("gloss", 50 + rng.below(40), 1_000)]
    expect_least_charge(
      random_prints(edit rng, 20, ["matte", "gloss"]),
      rolls,
      200 + rng.below(100),
    )
  }
}

test "up to ten prints get the least charge where ties and exact fits are common" (job: Job) {
  set_time_limit(120s)
  rolls = job.rolls().first_items(4).map(((_, stocked)) => stocked)
  expect_least_charge(job.prints().first_items(10), rolls, job.budget)
}

// The least length for each number of prints of one size, from none up. It tries every last row,
// with any mix of turned and upright prints.
fn series_lengths(most: Int, a: Int, b: Int, width_mm: Int) -> List<Int> {
  var lengths: List<Int> = [0]
  for count in 1..=most {
    var choices = List<Int>()
    for upright in 0..=count {
      for turned in 0..=(count - upright) {
        if not (0 < upright * a + turned * b <= width_mm) { continue }
        row_mm = max(if upright > 0 { b } else { 0 }, if turned > 0 { a } else { 0 })
        choices.push(lengths[count - upright - turned] + row_mm)
      }
    }

    lengths.push(choices.min() else panic("one print fits across the roll"))
  }

  lengths
}

test "a long series of one size gets as many prints as any layout does, for the least charge" {
  set_time_limit(120s)
  for seed in 0..200 {
    var rng = random.new(seed)
    (a, b, width_mm) = (10 + rng.below(20), 10 + rng.below(40), 40 + rng.below(120))
    count = 11 + rng.below(30)
    prints = on_matte(List.filled_by(count, at => if at % 3 == 0 { (b, a) } else { (a, b) }))
    lengths = series_lengths(count, a, b, width_mm)
    budget_mm = if seed % 2 == 0 { 5_000 } else { lengths[11 + rng.below(count - 10)] }
    covered = lengths.count(length_mm => length_mm <= budget_mm) - 1

    layout =
      plan(prints, with_ids([roll("matte", width_mm, 5_000), roll("matte", 35, 100)]), budget_mm)
    expect layout.accepted() == prints[..covered].map(print => print.rank)
    expect layout.length_mm() == lengths[covered]
  }
}

test "the two models agree" (job: Job) {
  prints = job.prints().filter(print => print.paper == "matte")
  rolls = job.rolls().map(((_, stocked)) => stocked).filter(stocked => stocked.paper == "matte")
  expect searched_shortest(prints.first_items(5), rolls.first_items(3), 1_000)
    == model_shortest(prints.first_items(5), with_ids(rolls.first_items(3)), [])
}

// A third model, for many prints of a few sizes on an endless roll. It tries every last row, with
// any mix of turned and upright prints.
data CountedRow { counts: List<Int>, width: Int, length: Int }

fn every_row(sizes: [Sides], most: [Int], width_mm: Int) -> List<CountedRow> {
  var rows: List<CountedRow> = [CountedRow { counts: sizes.map(_ => 0), width: 0, length: 0 }]
  for at, (a, b) in sizes {
    for (across, along) in [(a, b), (b, a)] {
      for shorter in copy rows {
        var row = copy shorter
        while row.counts[at] < most[at] and row.width + across <= width_mm {
          row.counts[at] += 1
          row = CountedRow { ..row, width: row.width + across, length: max(row.length, along) }
          rows.push(row)
        }
      }
    }
  }

  rows.filter(row => row.length > 0)
}

// The least length for each choice of how many prints there are of each size.
type LeastLengths { sizes: List<Sides>, strides: List<Int>, lengths: List<Int> }

fn sides_of(print: Print) -> Sides {
  (min(print.width_mm, print.height_mm), max(print.width_mm, print.height_mm))
}

fn LeastLengths.new(prints: [Print], width_mm: Int) -> LeastLengths {
  sizes = Set.of(prints.map(sides_of)).keys()
  most = sizes.map(size => prints.count(print => sides_of(print) == size))
  var strides: List<Int> = [1]
  for at, count in most { strides.push(strides[at] * (count + 1)) }

  var lengths = List.filled(strides[sizes.size], 1 << 40)
  lengths[0] = 0
  for row in every_row(sizes, most, width_mm) {
    // The places of the choices that have room for this row, in rising order.
    var places: List<Int> = [0], step = 0
    for at, count in row.counts {
      before = copy places
      for more in 1..=(most[at] - count) {
        for place in before { places.push(place + more * strides[at]) }
      }

      step += count * strides[at]
    }

    for place in places {
      lengths[place + step] = min(lengths[place + step], lengths[place] + row.length)
    }
  }

  LeastLengths { sizes, strides, lengths }
}

fn LeastLengths.of(self, prints: [Print]) -> Int {
  @lengths[prints.sum(print => @strides[@sizes.find(sides_of(print)) else panic("it's listed")])]
}

test "the third model agrees with the second" {
  for seed in 0..50 {
    var rng = random.new(seed)
    (prints, width_mm) = (on_matte(few_sizes(edit rng, 3, 3)), ordinary_width(edit rng))
    expect LeastLengths(prints, width_mm).of(prints)
      == searched_shortest(prints, [roll("matte", width_mm, 30_000)], 30_000)
  }
}

test "prints of two sizes get as far as any layout does, for the least charge, in any order" {
  set_time_limit(120s)
  for seed in 0..300 {
    var rng = random.new(seed)
    prints = on_matte(few_sizes(edit rng, 2, if seed < 10 { 100 } else { 30 }))
    width_mm = ordinary_width(edit rng)
    least = LeastLengths(prints, width_mm)
    budget_mm = [200_000, least.of(prints), rng.below(least.of(prints))][seed % 3]
    var accepted = List<Print>()
    for print in prints {
      if least.of(accepted + [print]) <= budget_mm { accepted.push(print) }
    }

    layout = plan(prints, ordinary_rolls(edit rng, width_mm), budget_mm)
    expect layout.accepted() == accepted.map(print => print.rank)
    expect layout.length_mm() == least.of(accepted)
  }
}

type Count = Int where 0 <= it <= 15

test "two sizes cost the least where ties and exact fits are common" (
  a: (Small, Small),
  b: (Small, Small),
  counts: (Count, Count),
  width_mm: Short,
) {
  sizes: List<Sides> =
    List.filled_by(counts.0 + counts.1, at => if at < counts.0 { (a.0, a.1) } else { (b.0, b.1) })
  expect_least_on_first_roll(on_matte(sizes), [roll("matte", width_mm, 360)], 360)
}

// The first roll is the only one of its paper.
fn expect_least_on_first_roll(prints: [Print], rolls: [Roll], budget_mm: Int) {
  layout = plan(prints, with_ids(rolls), budget_mm)
  strips = layout.rows.filter(row => row.roll == "roll 0").map(row => row.strip)
  accepted = strips.flat_map(strip => strip.placements.map(placed => placed.print))
  least = LeastLengths(accepted, rolls[0].width_mm)
  expect strips.sum(strip => strip.length_mm) == least.of(accepted)
}

// The other paper's prints are of many sizes, so its layout can shrink and prints can give way.
test "two sizes cost the least whatever happens on another paper" {
  set_time_limit(120s)
  for seed in 0..300 {
    var rng = random.new(seed)
    var sizes = few_sizes(edit rng, 2, 15).map(((a, b)) => ("matte", a, b))
    for (a, b) in few_sizes(edit rng, 16, 2) { sizes.push(("gloss", a, b)) }
    rng.shuffle(edit sizes)
    rolls = [roll("matte", ordinary_width(edit rng), 30_000), roll("gloss", 1_118, 30_000)]
    expect_least_on_first_roll(ranked(sizes), rolls, 3_000 + rng.below(4_000))
  }
}

// This is rare. A search of many jobs found these.
test "two sizes cost the least after some of them give way to a print on another paper" {
  var rng = random.new(each(1_742, 22_027, 24_631))
  two: List<Sides> = List.filled_by(2, _ => (3 + rng.below(5), 4 + rng.below(8)))
  sizes: List<(Str, Side, Side)> = List.filled_by(60, _ => {
    if rng.below(2) != 0 { return ("gloss", 10 + rng.below(30), 10 + rng.below(50)) }
    (a, b) = two[rng.below(2)]
    ("matte", a, b)
  })

  rolls = [roll("matte", 20, 5_000), roll("gloss", 150, 5_000)]
  expect_least_on_first_roll(ranked(sizes), rolls, 150 + rng.below(100))
}

test "more sizes cost at most a twentieth over the least" {
  set_time_limit(120s)
  for seed in 0..150 {
    var rng = random.new(seed)
    sizes = match seed % 3 {
      0 => few_sizes(edit rng, 3, 40)
      1 => few_sizes(edit rng, 5, 8)
      else => few_sizes(edit rng, 2, 20) + few_sizes(edit rng, 4, 1)
    }

    (prints, width_mm) = (on_matte(sizes), ordinary_width(edit rng))
    layout = plan(prints, ordinary_rolls(edit rng, width_mm), 200_000)
    expect layout.left_out.is_empty()
    expect 100 * layout.length_mm() <= 105 * LeastLengths(prints, width_mm).of(prints)
  }
}

// There are too many sizes for the model, but trimmed prints fit wherever the whole ones did.
test "trimming each print a little doesn't bring the waste back" {
  set_time_limit(120s)
  for seed in 0..40 {
    var rng = random.new(seed)
    (sizes, width_mm) = (few_sizes(edit rng, 2, 40), ordinary_width(edit rng))
    trimmed = on_matte(sizes.map(((a, b)) => (a - rng.below(8), b - rng.below(8))))
    least_mm = LeastLengths(on_matte(sizes), width_mm).of(on_matte(sizes))
    layout = plan(trimmed, ordinary_rolls(edit rng, width_mm), 200_000)
    expect layout.left_out.is_empty() and 100 * layout.length_mm() <= 105 * least_mm
  }
}

// Each is too wide, on an unknown paper, or longer than the whole allowance.
fn hopeless_print(edit rng: random.Rng, job: Job) -> Print {
  choices: [(Str, Side, Side)] = [
    ("matte", 17, 17),
    ("silk", 3, 3),
    ("gloss", 40, 50),
    ("matte", 4, max(job.budget, 16) + 1),
  ]
  (paper, width_mm, height_mm) = choices[rng.below(choices.size)]
  Print { rank: 0, title: "", paper, width_mm, height_mm, border_mm: 0 }
}

fn expect_hopeless_prints_ignored(job: Job, seed: Int) {
  var rng = random.new(seed), prints = job.prints()
  alone = plan(prints, job.rolls(), job.budget)
  for _ in 0..=rng.below(3) {
    prints.insert(rng.below(prints.size + 1), hopeless_print(edit rng, job))
  }

  layout = plan(prints, job.rolls(), job.budget)
  expect layout.accepted() == alone.accepted() and layout.length_mm() == alone.length_mm()
}

test "a print that can't be had changes neither the charge nor which are accepted" (
  job: Job,
  seed: Int,
) {
  expect_hopeless_prints_ignored(job, seed)
}

test "nor does it change a long list, on one paper or two" {
  set_time_limit(120s)
  for seed in 0..150 {
    for job in [long_job(seed), long_mixed_job(seed)] { expect_hopeless_prints_ignored(job, seed) }
  }
}

// Too many sizes to search, on one paper or two. The rolls may be too short for them.
fn varied_order(edit rng: random.Rng) -> (List<Print>, List<(Text, Roll)>) {
  papers: List<Text> = if rng.below(4) == 0 { ["matte", "matte", "gloss"] } else { ["matte"] }
  rolls = List.filled_by(rng.below(3), _ => roll("matte", 70 + rng.below(150), 50 + rng.below(150)))
  others = [roll("matte", 100 + rng.below(100), 50 + rng.below(400)), roll("gloss", 100, 500)]
  (random_prints(edit rng, 15 + rng.below(20), papers), with_ids(rolls + others))
}

test "a list that an ample allowance buys whole gets that layout for any allowance that covers it" {
  set_time_limit(120s)
  for seed in 0..200 {
    var rng = random.new(seed)
    (prints, rolls) = varied_order(edit rng)
    ample = plan(prints, rolls, 10_000)
    if not ample.left_out.is_empty() { continue }
    for spare_mm in [0, 1 + rng.below(5)] {
      expect plan(prints, rolls, ample.length_mm() + spare_mm) == ample
    }
  }
}

test "no print that ranks below such a list, or that can't be had, pushes any of it out" {
  set_time_limit(120s)
  for seed in 0..200 {
    var rng = random.new(seed)
    (prints, rolls) = varied_order(edit rng)
    higher = prints[..prints.size - 1 - rng.below(3)]
    ample = plan(higher, rolls, 10_000)
    if not ample.left_out.is_empty() { continue }
    var longer = copy prints
    misfit = on_matte([(300, 300), (5, ample.length_mm() + 300)])[rng.below(2)]
    longer.insert(rng.below(prints.size), Print { ..misfit, rank: 0 })
    expect plan(longer, rolls, ample.length_mm()).accepted().starts_with(ample.accepted())
  }
}

test "a row of two sizes is laid out again in the least length, and not with a millimeter less" {
  for seed in 0..50 {
    var rng = random.new(seed), strip = Strip()
    (prints, width_mm) = (on_matte(few_sizes(edit rng, 2, 20)), ordinary_width(edit rng))
    for print in prints { strip.add(print, false) }
    if strip.width_mm <= width_mm { continue }

    (rolls, least_mm) =
      (ordinary_rolls(edit rng, width_mm), LeastLengths(prints, width_mm).of(prints))
    rows = plan_reprint(strip, rolls, least_mm) else panic("the reserve covers it")
    expect rows.sum(row => row.strip.length_mm) == least_mm
    expect plan_reprint(strip, rolls, least_mm - 1) is none
  }
}
