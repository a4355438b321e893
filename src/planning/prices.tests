// A list has one price. A print that can't be had doesn't change it, and it always buys the list.
import random
import /src/paper { Roll, Side }
import /src/planning { plan }
import /src/strips { Print }
import ./jobs { Job, long_job, long_mixed_job, on_matte, random_prints, ranks_in, roll, with_ids }

// Each is too wide, on an unknown paper, or longer than the whole allowance.
fn hopeless_print(edit rng: random.Rng, job: Job) -> Print {
  choices: [(Str, Side, Side)] = [
    ("matte", 17, 17),
    ("silk", 3, 3),
    ("gloss", 40, 50),
    ("matte", 4, max(job.budget, 16) + 1),
  ]
  (paper, width_mm, height_mm) = choices[rng.below(choices.size)]
  Print { rank: 0, title: "", paper, width_mm, height_mm, border_mm: 0 }
}

fn expect_hopeless_prints_ignored(job: Job, seed: Int) {
  var rng = random.new(seed), prints = job.prints()
  alone = plan(prints, job.rolls(), job.budget)
  for _ in 0..=rng.below(3) {
    prints.insert(rng.below(prints.size + 1), hopeless_print(edit rng, job))
  }

  layout = plan(prints, job.rolls(), job.budget)
  expect ranks_in(layout) == ranks_in(alone) and layout.length_mm() == alone.length_mm()
}

test "a print that can't be had changes neither the charge nor which are accepted" (
  job: Job,
  seed: Int,
) {
  expect_hopeless_prints_ignored(job, seed)
}

test "a print that can't be had changes nothing in a long list, on one paper or two" {
  set_time_limit(120s)
  for seed in 0..150 {
    for job in [long_job(seed), long_mixed_job(seed)] { expect_hopeless_prints_ignored(job, seed) }
  }
}

// Too many sizes to search, on one paper or two. The rolls may be too short for them.
fn varied_order(edit rng: random.Rng) -> (List<Print>, List<(Text, Roll)>) {
  papers: List<Text> = if rng.below(4) == 0 { ["matte", "matte", "gloss"] } else { ["matte"] }
  rolls = List.filled_by(rng.below(3), _ => roll("matte", 70 + rng.below(150), 50 + rng.below(150)))
  others = [roll("matte", 100 + rng.below(100), 50 + rng.below(400)), roll("gloss", 100, 500)]
  (random_prints(edit rng, 15 + rng.below(20), papers), with_ids(rolls + others))
}

test "a list that an ample allowance buys whole gets that layout for any allowance that covers it" {
  set_time_limit(120s)
  for seed in 0..200 {
    var rng = random.new(seed)
    (prints, rolls) = varied_order(edit rng)
    ample = plan(prints, rolls, 10_000)
    if not ample.left_out.is_empty() { continue }
    for spare_mm in [0, 1 + rng.below(5)] {
      expect plan(prints, rolls, ample.length_mm() + spare_mm) == ample
    }
  }
}

test "a list that's bought at its price loses nothing to a lower print, or one that can't be had" {
  set_time_limit(120s)
  for seed in 0..200 {
    var rng = random.new(seed)
    (prints, rolls) = varied_order(edit rng)
    higher = prints[..prints.size - 1 - rng.below(3)]
    ample = plan(higher, rolls, 10_000)
    if not ample.left_out.is_empty() { continue }
    var longer = copy prints
    misfit = on_matte([(300, 300), (5, ample.length_mm() + 300)])[rng.below(2)]
    longer.insert(rng.below(prints.size), Print { ..misfit, rank: 0 })
    expect ranks_in(plan(longer, rolls, ample.length_mm())).starts_with(ranks_in(ample))
  }
}
