import random
import ./paper { Side }
import ./planning/every_layout_model { ModelRow, shortest_of_every_layout }
import ./planning/jobs {
  Job, long_job, long_mixed_job, on_matte, random_prints, ranked, ranks_in, roll, with_ids,
}

fn Layout.reasons(self) -> List<Reason> { @left_out.map(left_out => left_out.reason) }

test "an allowance of exactly the length is enough" {
  (prints, rolls) = (ranked([("matte", 500, 400)]), with_ids([roll("matte", 610, 5_000)]))
  expect ranks_in(plan(prints, rolls, 400)) == [1]
  expect plan(prints, rolls, 399).reasons() == [:over_allowance]
}

test "a print that's over the allowance is skipped, and smaller ones below it are still taken" {
  prints =
    ranked([("matte", 400, 400), ("matte", 600, 600), ("matte", 200, 400), ("matte", 50, 50)])
  layout = plan(prints, with_ids([roll("matte", 610, 5_000)]), 450)
  expect ranks_in(layout) == [1, 3, 4] and layout.length_mm() == 450
}

test "one allowance covers every paper, and papers never share a row" {
  rolls = with_ids([roll("matte", 610, 5_000), roll("gloss", 610, 5_000)])
  prints = ranked([("gloss", 100, 100), ("matte", 100, 100)])
  expect plan(prints, rolls, 200).rows.map(row => row.roll) == ["roll 1", "roll 0"]
  expect ranks_in(plan(prints, rolls, 199)) == [1]
}

test "each print that's left out has its reason" {
  rolls = with_ids([roll("matte", 610, 500), Roll { ..roll("gloss", 610, 500), used_mm: 500 }])
  prints = ranked([("silk", 1, 1), ("matte", 611, 611), ("matte", 600, 501), ("gloss", 1, 1)])
  expect plan(prints, rolls, 5_000).reasons()
    == [:unknown_paper, :too_wide, :out_of_paper, :out_of_paper]
}

test "nothing is accepted from no list, no rolls or no allowance" {
  (prints, rolls) = (ranked([("matte", 1, 1)]), with_ids([roll("matte", 610, 500)]))
  expect plan([], rolls, 9).rows.is_empty() and plan(prints, [], 9).rows.is_empty()
  expect plan(prints, rolls, 0).rows.is_empty()
}

test "earlier prints are turned and regrouped to make room" {
  rolls = with_ids([roll("matte", 610, 5_000)])
  expect ranks_in(plan(ranked(List.filled(3, ("matte", 200, 300))), rolls, 300)) == [1, 2, 3]
  expect ranks_in(plan(ranked(List.filled(4, ("matte", 200, 300))), rolls, 400)) == [1, 2, 3, 4]
}

test "a small print gives up the end of the wide roll to one that needs it" {
  rolls = with_ids([roll("matte", 1_118, 800), roll("matte", 610, 5_000)])
  layout = plan(ranked([("matte", 500, 500), ("matte", 1_100, 800)]), rolls, 5_000)
  expect ranks_in(layout) == [1, 2] and layout.length_mm() == 1_300
}

test "a small print isn't left out for a larger one that ranks below it" {
  prints = on_matte([
    (300, 450),
    (400, 500),
    (200, 300),
    (130, 180),
    (300, 300),
    (240, 300),
    (130, 180),
    (300, 450),
    (240, 300),
    (200, 250),
    (200, 250),
    (300, 400),
  ])

  layout = plan(prints, with_ids([roll("matte", 914, 30_000)]), 1_200)
  expect ranks_in(layout).first_items(11) == [1, 2, 3, 4, 5, 6, 7, 8, 9, 10, 11]
}

test "twelve prints of one size go in three full rows, if the allowance only covers that" {
  prints = on_matte(List.filled(12, (200, 250)))
  layout = plan(prints, with_ids([roll("matte", 1_118, 30_000)]), 600)
  expect ranks_in(layout).size == 12
}

// It would cost 5,588 mm without the case for one size in `densest_shelf`.
test "a series that outlasts the wide roll gets a short mix of upright and turned rows" {
  rolls = with_ids([roll("matte", 1_524, 1_600), roll("matte", 1_118, 30_000)])
  layout = plan(on_matte(List.filled(37, (355, 494))), rolls, 30_000)
  expect layout.left_out.is_empty() and layout.length_mm() == 5_511
}

fn expect_sound(job: Job) {
  layout = plan(job.prints(), job.rolls(), job.budget)
  expect layout.length_mm() <= job.budget

  for (id, stocked) in job.rolls() {
    strips = layout.rows.filter(row => row.roll == id).map(row => row.strip)
    expect strips.sum(strip => strip.length_mm) <= stocked.length_mm
    for strip in strips {
      expect 0 < strip.width_mm <= stocked.width_mm
      expect strip.placements.all(placed => placed.print.paper == stocked.paper)
    }
  }

  ranks = ranks_in(layout) + layout.left_out.map(left_out => left_out.print.rank)
  expect ranks.sorted() == job.prints().map(print => print.rank)
}

// A print that a shorter list gets is only lost from a longer one if a higher print is gained.
fn expect_ranks_kept(job: Job) {
  var before = List<Int>()
  for count in 0..=job.wanted.size {
    accepted = ranks_in(plan(job.prints()[..count], job.rolls(), job.budget))
    gained = accepted.filter(rank => not before.has(rank))
    expect before.all(rank => accepted.has(rank) or gained.any(higher => higher < rank))
    before = accepted
  }
}

// No print that's left out would fit beside a row for nothing, or could have had a row of its own
// on what's left of the rolls and the allowance.
fn expect_allowance_used(job: Job) {
  (layout, rolls) = (plan(job.prints(), job.rolls(), job.budget), Map.of_pairs(job.rolls()))
  for LeftOut { print, .. } in layout.left_out {
    (a, b) = (print.width_mm + 2 * print.border_mm, print.height_mm + 2 * print.border_mm)
    for id, stocked in rolls {
      if stocked.paper != print.paper { continue }
      used = layout.rows.sum(row => if row.roll == id { row.strip.length_mm } else { 0 })
      length = min(stocked.length_mm - used, job.budget - layout.length_mm())
      expect (a > stocked.width_mm or b > length) and (b > stocked.width_mm or a > length)
    }

    for row in layout.rows {
      stocked = rolls.get(row.roll) else panic("the roll is one of the job's")
      if stocked.paper != print.paper { continue }
      (gap, length) = (stocked.width_mm - row.strip.width_mm, row.strip.length_mm)
      expect (a > gap or b > length) and (b > gap or a > length)
    }
  }
}

// No print that's left out could join a row, or start one, if the prints that rank below it were
// taken out of the layout.
fn expect_no_place_taken(job: Job) {
  (layout, rolls) = (plan(job.prints(), job.rolls(), job.budget), job.rolls())
  for LeftOut { print, .. } in layout.left_out {
    rows = layout.rows.map(row => {
      higher = row.strip.placements.filter(placed => placed.print.rank < print.rank)
      ModelRow {
        roll: rolls.find_where(((id, _)) => id == row.roll) else panic("it's one of the job's"),
        width: higher.sum(placed => placed.across_mm()),
        length: higher.map(placed => placed.along_mm()).max() else 0,
      }
    })

    if shortest_of_every_layout([print], rolls, rows) is some(length) { expect length > job.budget }
  }
}

// No row would fit on what's left of a narrower roll, or of one as wide that's nearer its end.
fn expect_wide_rolls_spared(job: Job) {
  layout = plan(job.prints(), job.rolls(), job.budget)
  rolls = job.rolls().map(((id, stocked)) => {
    used_mm = layout.rows.sum(row => if row.roll == id { row.strip.length_mm } else { 0 })
    (id, Roll { ..stocked, used_mm })
  })

  for row in layout.rows {
    (_, own) =
      rolls.first_where(((id, _)) => id == row.roll) else panic("the roll is one of the job's")
    for (id, other) in rolls {
      if id == row.roll or other.paper != own.paper { continue }
      if row.strip.width_mm > other.width_mm or row.strip.length_mm > other.left_mm() { continue }
      expect (own.width_mm, own.left_mm() + row.strip.length_mm)
        <= (other.width_mm, other.left_mm())
    }
  }
}

test "a layout fits its rolls and its allowance, and accounts for each print once" (job: Job) {
  expect_sound(job)
}

test "a lower print never pushes out a higher one" (job: Job) { expect_ranks_kept(job) }

test "a print is never left out while there is plainly room for it" (job: Job) {
  expect_allowance_used(job)
}

test "a row is on the narrowest roll that holds it, and of those the nearest its end" (job: Job) {
  expect_wide_rolls_spared(job)
}

test "the same four rules hold for long lists" {
  set_time_limit(120s)
  for seed in 0..300 {
    job = long_job(seed)
    expect_sound(job)
    expect_allowance_used(job)
    expect_wide_rolls_spared(job)
    if seed < 20 { expect_ranks_kept(job) }
  }
}

test "a lower print never has the room that a higher one needs" (job: Job) {
  expect_no_place_taken(job)
}

test "nor does it in a long list, on one paper or two" {
  set_time_limit(120s)
  for seed in 0..600 {
    for job in [long_job(seed), long_mixed_job(seed)] {
      expect_sound(job)
      expect_no_place_taken(job)
    }
  }
}

test "an accepted print gives way once the planner finds that a higher one would have fitted" {
  job = long_job(3_568)
  expect ranks_in(plan(job.prints()[..19], job.rolls(), job.budget)).last_items(2) == [16, 18]
  expect ranks_in(plan(job.prints()[..20], job.rolls(), job.budget)).last_items(2) == [16, 17]
  expect_ranks_kept(job)
}

// These two are rare. A search of many jobs found them.
test "a refused print gets a gap that a later repacking opens" {
  expect_allowance_used(long_job(each(1_035, 1_290)))
}

test "a refused print gets the paper that's freed by moving rows to a narrower roll" {
  expect_allowance_used(long_job(651))
}

test "a long list of prints that tile the roll wastes nothing" {
  sizes: [(Str, Side, Side)] = [("matte", 200, 300), ("matte", 400, 600), ("matte", 150, 100)]
  prints = ranked(List.filled_by(180, at => sizes[at % 3]))
  layout = plan(prints, with_ids([roll("matte", 600, 50_000)]), 50_000)
  expect layout.left_out.is_empty() and layout.length_mm() == 60 * (100 + 400 + 25)
}

// Each is too wide, on an unknown paper, or longer than the whole allowance.
fn hopeless_print(edit rng: random.Rng, job: Job) -> Print {
  choices: [(Str, Side, Side)] = [
    ("matte", 17, 17),
    ("silk", 3, 3),
    ("gloss", 40, 50),
    ("matte", 4, max(job.budget, 16) + 1),
  ]
  (paper, width_mm, height_mm) = choices[rng.below(choices.size)]
  Print { rank: 0, title: "", paper, width_mm, height_mm, border_mm: 0 }
}

fn expect_hopeless_prints_ignored(job: Job, seed: Int) {
  var rng = random.new(seed), prints = job.prints()
  alone = plan(prints, job.rolls(), job.budget)
  for _ in 0..=rng.below(3) {
    prints.insert(rng.below(prints.size + 1), hopeless_print(edit rng, job))
  }

  layout = plan(prints, job.rolls(), job.budget)
  expect ranks_in(layout) == ranks_in(alone) and layout.length_mm() == alone.length_mm()
}

test "a print that can't be had changes neither the charge nor which are accepted" (
  job: Job,
  seed: Int,
) {
  expect_hopeless_prints_ignored(job, seed)
}

test "nor does it change a long list, on one paper or two" {
  set_time_limit(120s)
  for seed in 0..150 {
    for job in [long_job(seed), long_mixed_job(seed)] { expect_hopeless_prints_ignored(job, seed) }
  }
}

// Too many sizes to search, on one paper or two. The rolls may be too short for them.
fn varied_order(edit rng: random.Rng) -> (List<Print>, List<(Text, Roll)>) {
  papers: List<Text> = if rng.below(4) == 0 { ["matte", "matte", "gloss"] } else { ["matte"] }
  rolls = List.filled_by(rng.below(3), _ => roll("matte", 70 + rng.below(150), 50 + rng.below(150)))
  others = [roll("matte", 100 + rng.below(100), 50 + rng.below(400)), roll("gloss", 100, 500)]
  (random_prints(edit rng, 15 + rng.below(20), papers), with_ids(rolls + others))
}

test "a list that an ample allowance buys whole gets that layout for any allowance that covers it" {
  set_time_limit(120s)
  for seed in 0..200 {
    var rng = random.new(seed)
    (prints, rolls) = varied_order(edit rng)
    ample = plan(prints, rolls, 10_000)
    if not ample.left_out.is_empty() { continue }
    for spare_mm in [0, 1 + rng.below(5)] {
      expect plan(prints, rolls, ample.length_mm() + spare_mm) == ample
    }
  }
}

test "no print that ranks below such a list, or that can't be had, pushes any of it out" {
  set_time_limit(120s)
  for seed in 0..200 {
    var rng = random.new(seed)
    (prints, rolls) = varied_order(edit rng)
    higher = prints[..prints.size - 1 - rng.below(3)]
    ample = plan(higher, rolls, 10_000)
    if not ample.left_out.is_empty() { continue }
    var longer = copy prints
    misfit = on_matte([(300, 300), (5, ample.length_mm() + 300)])[rng.below(2)]
    longer.insert(rng.below(prints.size), Print { ..misfit, rank: 0 })
    expect ranks_in(plan(longer, rolls, ample.length_mm())).starts_with(ranks_in(ample))
  }
}
