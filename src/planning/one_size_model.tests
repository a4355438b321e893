// A model of the least charge for many prints of one size, on an endless roll. It tries every last
// row, with any mix of turned and upright prints.
import random
import /src/planning { plan }
import ./jobs { on_matte, ranks_in, roll, with_ids }

// The least length for each number of prints of one size, from none up.
fn one_size_lengths(most: Int, a: Int, b: Int, width_mm: Int) -> List<Int> {
  var lengths: List<Int> = [0]
  for count in 1..=most {
    var choices = List<Int>()
    for upright in 0..=count {
      for turned in 0..=(count - upright) {
        if not (0 < upright * a + turned * b <= width_mm) { continue }
        row_mm = max(if upright > 0 { b } else { 0 }, if turned > 0 { a } else { 0 })
        choices.push(lengths[count - upright - turned] + row_mm)
      }
    }

    lengths.push(choices.min() else panic("one print fits across the roll"))
  }

  lengths
}

test "a long series of one size gets as many prints as any layout does, for the least charge" {
  set_time_limit(120s)
  for seed in 0..200 {
    var rng = random.new(seed)
    (a, b, width_mm) = (10 + rng.below(20), 10 + rng.below(40), 40 + rng.below(120))
    count = 11 + rng.below(30)
    prints = on_matte(List.filled_by(count, at => if at % 3 == 0 { (b, a) } else { (a, b) }))
    lengths = one_size_lengths(count, a, b, width_mm)
    budget_mm = if seed % 2 == 0 { 5_000 } else { lengths[11 + rng.below(count - 10)] }
    covered = lengths.count(length_mm => length_mm <= budget_mm) - 1

    layout =
      plan(prints, with_ids([roll("matte", width_mm, 5_000), roll("matte", 35, 100)]), budget_mm)
    expect ranks_in(layout) == prints[..covered].map(print => print.rank)
    expect layout.length_mm() == lengths[covered]
  }
}
