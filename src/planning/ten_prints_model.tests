// A model of the least charge that's quick enough for ten prints on one paper. It tries each print
// in each row both ways round, but it drops a layout as soon as it's too long, and picks rolls
// last.
import random
import /src/paper { Roll }
import /src/planning { plan }
import /src/strips { Print }
import ./every_layout_model { shortest_of_every_layout }
import ./jobs { Job, random_prints, ranks_in, roll, with_ids }

// A row is its width and its length, and a roll is its width and what's left of it.
fn can_cut(rows: [(Int, Int)], edit rolls: List<(Int, Int)>) -> Bool {
  (width, length) = rows.first() else return true
  for at in 0..rolls.size {
    if width > rolls[at].0 or length > rolls[at].1 { continue }
    rolls[at].1 -= length
    fits = can_cut(rows[1..], edit rolls)
    rolls[at].1 += length
    if fits { return true }
  }

  false
}

type Search { rolls: List<(Int, Int)>, widest: Int, limit: Int, shortest: Int? = none }

fn Search.place(edit self, sizes: [(Int, Int)], edit rows: List<(Int, Int)>, total: Int) {
  if total > @limit { return }
  (a, b) = sizes.first() else {
    if can_cut(rows.sorted().reversed(), edit @rolls) {
      @shortest = total
      @limit = total - 1
    }

    return
  }

  for (across, along) in [(a, b), (b, a)] {
    for at in 0..rows.size {
      (width, length) = rows[at]
      if width + across > @widest { continue }
      rows[at] = (width + across, max(length, along))
      @place(sizes[1..], edit rows, total + max(along - length, 0))
      rows[at] = (width, length)
    }

    if across <= @widest {
      rows.push((across, along))
      @place(sizes[1..], edit rows, total + along)
      _ = rows.pop()
    }
  }
}

// Returns none if no layout is within `limit`.
pub fn shortest_of_ten(prints: [Print], rolls: [Roll], limit: Int) -> Int? {
  sizes = prints.map(it => (it.width_mm + 2 * it.border_mm, it.height_mm + 2 * it.border_mm))
  var rows = List<(Int, Int)>()
  var search = Search {
    rolls: rolls.map(it => (Int(it.width_mm), it.length_mm - it.used_mm)),
    widest: rolls.map(it => Int(it.width_mm)).max() else 0,
    limit: min(limit, rolls.sum(it => it.length_mm - it.used_mm)),
  }

  search.place(sizes.sorted_by(((a, b)) => -a * b), edit rows, 0)
  search.shortest
}

test "the model for ten prints agrees with trying every layout" (job: Job) {
  prints = job.prints().filter(print => print.paper == "matte")
  rolls = job.rolls().map(((_, stocked)) => stocked).filter(stocked => stocked.paper == "matte")
  expect shortest_of_ten(prints.first_items(5), rolls.first_items(3), 1_000)
    == shortest_of_every_layout(prints.first_items(5), with_ids(rolls.first_items(3)), [])
}

// Goes down the list as the spec says, with the shortest layout for each paper.
fn expect_least_charge(prints: [Print], rolls: [Roll], budget_mm: Int) {
  var accepted = List<Print>(), lengths = Map<Text, Int>()
  for print in prints {
    together = accepted.filter(it => it.paper == print.paper) + [print]
    elsewhere = lengths.values().sum() - (lengths.get(print.paper) else 0)
    stock = rolls.filter(it => it.paper == print.paper)
    lengths[print.paper] = shortest_of_ten(together, stock, budget_mm - elsewhere) else continue
    accepted.push(print)
  }

  layout = plan(prints, with_ids(rolls), budget_mm)
  expect ranks_in(layout) == accepted.map(print => print.rank)
  expect layout.length_mm() == lengths.values().sum()
}

// These are wider than a long roll, so each may shorten the layout.
fn roll_ends(edit rng: random.Rng, count: Int) -> List<Roll> {
  List.filled_by(count, _ => {
    Roll { ..roll("matte", 71 + rng.below(30), 100), used_mm: 30 + rng.below(50) }
  })
}

test "ten prints get the least charge, on a long roll and up to four that are nearly finished" {
  set_time_limit(120s)
  for seed in 0..100 {
    var rng = random.new(seed)
    rolls = roll_ends(edit rng, seed % 5) + [roll("matte", 50 + rng.below(20), 1_000)]
    expect_least_charge(random_prints(edit rng, 10, ["matte"]), rolls, 1_000)
  }
}

test "ten prints get the least charge when the wide roll holds most of them" {
  set_time_limit(120s)
  for seed in 0..30 {
    var rng = random.new(seed)
    rolls = [roll("matte", 50, 150 + rng.below(80)), roll("matte", 44, 1_000)]
    expect_least_charge(random_prints(edit rng, 10, ["matte"]), rolls, 1_000)
  }
}

test "of ten prints, each is accepted if any layout has room for it on the rolls' ends" {
  set_time_limit(120s)
  for seed in 0..30 {
    var rng = random.new(seed)
    expect_least_charge(
      random_prints(edit rng, 10, ["matte"]),
      roll_ends(edit rng, 2 + seed % 3),
      1_000,
    )
  }
}

test "ten prints on each of two papers stretch a short allowance as far as any layout does" {
  set_time_limit(120s)
  for seed in 0..30 {
    var rng = random.new(seed)
    rolls = [roll("matte", 50 + rng.below(40), 1_000), roll("gloss", 50 + rng.below(40), 1_000)]
    expect_least_charge(
      random_prints(edit rng, 20, ["matte", "gloss"]),
      rolls,
      200 + rng.below(100),
    )
  }
}

test "up to ten prints get the least charge where ties and exact fits are common" (job: Job) {
  set_time_limit(120s)
  rolls = job.rolls().first_items(4).map(((_, stocked)) => stocked)
  expect_least_charge(job.prints().first_items(10), rolls, job.budget)
}
