// A model of the least charge for many prints of a few sizes, on an endless roll. It tries every
// last row, with any mix of turned and upright prints.
import random
import /src/paper { Roll, Side }
import /src/planning { plan, plan_reprint }
import /src/strips { Print, Strip }
import ./jobs {
  Short, Sides, Small, few_sizes, on_matte, ordinary_rolls, ordinary_width, ranked, ranks_in, roll,
  with_ids,
}
import ./ten_prints_model { shortest_of_ten }

data CountedRow { counts: List<Int>, width: Int, length: Int }

fn every_row(sizes: [Sides], most: [Int], width_mm: Int) -> List<CountedRow> {
  var rows: List<CountedRow> = [CountedRow { counts: sizes.map(_ => 0), width: 0, length: 0 }]
  for at, (a, b) in sizes {
    for (across, along) in [(a, b), (b, a)] {
      for shorter in copy rows {
        var row = copy shorter
        while row.counts[at] < most[at] and row.width + across <= width_mm {
          row.counts[at] += 1
          row = CountedRow { ..row, width: row.width + across, length: max(row.length, along) }
          rows.push(row)
        }
      }
    }
  }

  rows.filter(row => row.length > 0)
}

// The least length for each choice of how many prints there are of each size.
type LeastLengths { sizes: List<Sides>, strides: List<Int>, lengths: List<Int> }

fn sides_of(print: Print) -> Sides {
  (min(print.width_mm, print.height_mm), max(print.width_mm, print.height_mm))
}

fn LeastLengths.new(prints: [Print], width_mm: Int) -> LeastLengths {
  sizes = Set.of(prints.map(sides_of)).keys()
  most = sizes.map(size => prints.count(print => sides_of(print) == size))
  var strides: List<Int> = [1]
  for at, count in most { strides.push(strides[at] * (count + 1)) }

  var lengths = List.filled(strides[sizes.size], 1 << 40)
  lengths[0] = 0
  for row in every_row(sizes, most, width_mm) {
    // The places of the choices that have room for this row, in rising order.
    var places: List<Int> = [0], step = 0
    for at, count in row.counts {
      before = copy places
      for more in 1..=(most[at] - count) {
        for place in before { places.push(place + more * strides[at]) }
      }

      step += count * strides[at]
    }

    for place in places {
      lengths[place + step] = min(lengths[place + step], lengths[place] + row.length)
    }
  }

  LeastLengths { sizes, strides, lengths }
}

fn LeastLengths.of(self, prints: [Print]) -> Int {
  @lengths[prints.sum(print => @strides[@sizes.find(sides_of(print)) else panic("it's listed")])]
}

test "the model for a few sizes agrees with the one for ten prints" {
  for seed in 0..50 {
    var rng = random.new(seed)
    (prints, width_mm) = (on_matte(few_sizes(edit rng, 3, 3)), ordinary_width(edit rng))
    expect LeastLengths(prints, width_mm).of(prints)
      == shortest_of_ten(prints, [roll("matte", width_mm, 30_000)], 30_000)
  }
}

test "prints of two sizes get as far as any layout does, for the least charge, in any order" {
  set_time_limit(120s)
  for seed in 0..300 {
    var rng = random.new(seed)
    prints = on_matte(few_sizes(edit rng, 2, if seed < 10 { 100 } else { 30 }))
    width_mm = ordinary_width(edit rng)
    least = LeastLengths(prints, width_mm)
    budget_mm = [200_000, least.of(prints), rng.below(least.of(prints))][seed % 3]
    var accepted = List<Print>()
    for print in prints {
      if least.of(accepted + [print]) <= budget_mm { accepted.push(print) }
    }

    layout = plan(prints, ordinary_rolls(edit rng, width_mm), budget_mm)
    expect ranks_in(layout) == accepted.map(print => print.rank)
    expect layout.length_mm() == least.of(accepted)
  }
}

type Count = Int where 0 <= it <= 15

test "two sizes cost the least where ties and exact fits are common" (
  a: (Small, Small),
  b: (Small, Small),
  counts: (Count, Count),
  width_mm: Short,
) {
  sizes: List<Sides> =
    List.filled_by(counts.0 + counts.1, at => if at < counts.0 { (a.0, a.1) } else { (b.0, b.1) })
  expect_least_on_first_roll(on_matte(sizes), [roll("matte", width_mm, 360)], 360)
}

// The first roll is the only one of its paper.
fn expect_least_on_first_roll(prints: [Print], rolls: [Roll], budget_mm: Int) {
  layout = plan(prints, with_ids(rolls), budget_mm)
  strips = layout.rows.filter(row => row.roll == "roll 0").map(row => row.strip)
  accepted = strips.flat_map(strip => strip.placements.map(placed => placed.print))
  least = LeastLengths(accepted, rolls[0].width_mm)
  expect strips.sum(strip => strip.length_mm) == least.of(accepted)
}

// The other paper's prints are of many sizes, so its layout can shrink and prints can give way.
test "two sizes cost the least whatever happens on another paper" {
  set_time_limit(120s)
  for seed in 0..300 {
    var rng = random.new(seed)
    var sizes = few_sizes(edit rng, 2, 15).map(((a, b)) => ("matte", a, b))
    for (a, b) in few_sizes(edit rng, 16, 2) { sizes.push(("gloss", a, b)) }
    rng.shuffle(edit sizes)
    rolls = [roll("matte", ordinary_width(edit rng), 30_000), roll("gloss", 1_118, 30_000)]
    expect_least_on_first_roll(ranked(sizes), rolls, 3_000 + rng.below(4_000))
  }
}

// A search of many seeds found these. In each, the planner goes back to a refused gloss print,
// which takes lower matte prints out of their rows. The matte that's left has to be packed again.
test "two sizes cost the least after some of them give way to a print on another paper" {
  var rng = random.new(each(1_742, 22_027, 24_631))
  two: List<Sides> = List.filled_by(2, _ => (3 + rng.below(5), 4 + rng.below(8)))
  sizes: List<(Str, Side, Side)> = List.filled_by(60, _ => {
    if rng.below(2) != 0 { return ("gloss", 10 + rng.below(30), 10 + rng.below(50)) }
    (a, b) = two[rng.below(2)]
    ("matte", a, b)
  })

  rolls = [roll("matte", 20, 5_000), roll("gloss", 150, 5_000)]
  expect_least_on_first_roll(ranked(sizes), rolls, 150 + rng.below(100))
}

test "three to six sizes cost at most a twentieth over the least" {
  set_time_limit(120s)
  for seed in 0..150 {
    var rng = random.new(seed)
    sizes = match seed % 3 {
      0 => few_sizes(edit rng, 3, 40)
      1 => few_sizes(edit rng, 5, 8)
      else => few_sizes(edit rng, 2, 20) + few_sizes(edit rng, 4, 1)
    }

    (prints, width_mm) = (on_matte(sizes), ordinary_width(edit rng))
    layout = plan(prints, ordinary_rolls(edit rng, width_mm), 200_000)
    expect layout.left_out.is_empty()
    expect 100 * layout.length_mm() <= 105 * LeastLengths(prints, width_mm).of(prints)
  }
}

// There are too many sizes for the model, but trimmed prints fit wherever the whole ones did.
test "two sizes that are each trimmed a little cost at most a twentieth over the least" {
  set_time_limit(120s)
  for seed in 0..40 {
    var rng = random.new(seed)
    (sizes, width_mm) = (few_sizes(edit rng, 2, 40), ordinary_width(edit rng))
    trimmed = on_matte(sizes.map(((a, b)) => (a - rng.below(8), b - rng.below(8))))
    least_mm = LeastLengths(on_matte(sizes), width_mm).of(on_matte(sizes))
    layout = plan(trimmed, ordinary_rolls(edit rng, width_mm), 200_000)
    expect layout.left_out.is_empty() and 100 * layout.length_mm() <= 105 * least_mm
  }
}

test "a row of two sizes is laid out again in the least length, and not with a millimeter less" {
  for seed in 0..50 {
    var rng = random.new(seed), strip = Strip()
    (prints, width_mm) = (on_matte(few_sizes(edit rng, 2, 20)), ordinary_width(edit rng))
    for print in prints { strip.add(print, false) }
    if strip.width_mm <= width_mm { continue }

    (rolls, least_mm) =
      (ordinary_rolls(edit rng, width_mm), LeastLengths(prints, width_mm).of(prints))
    rows = plan_reprint(strip, rolls, least_mm) else panic("the reserve covers it")
    expect rows.sum(row => row.strip.length_mm) == least_mm
    expect plan_reprint(strip, rolls, least_mm - 1) is none
  }
}
