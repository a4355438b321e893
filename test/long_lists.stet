// Orders 200 prints from the built server, in the lists that are slowest to lay out on a few rolls.
import ./serving { Person, Print, enter, list_of, max_prints, start, stop }

// Orders the sizes in turn, from new rolls of these widths and lengths. Returns the charge.
fn order(
  director: Person,
  paper: Str,
  rolls: [(Int, Int)],
  sizes: [(Int, Int)],
  share_mm: Int,
) -> Int {
  for (width_mm, length_mm) in rolls { _ = director.add_roll(paper, width_mm, length_mm) }
  prints = List.filled_by(max_prints, at => {
    (width_mm, height_mm) = sizes[at % sizes.size]
    Print { title: "", paper, width_mm, height_mm, border_mm: 0 }
  })

  director.add_exhibitor(paper, share_mm).timed_order(paper, list_of(prints)).charge_mm
}

fn main() {
  server = start()
  director = enter("/login", "director")
  long_rolls = [(610, 200_000), (914, 200_000), (1_118, 200_000)]
  roll_ends = [(610, 3_000), (914, 2_000), (1_118, 1_500), (1_524, 900)]

  if order(director, "pairs", long_rolls, [(500, 700), (600, 600)], 70_000) != 70_000 {
    panic("two sizes don't cost the least")
  }

  _ = order(director, "stamps", long_rolls, [(13, 10), (14, 12)], 23)
  _ = order(director, "cards", roll_ends, [(114, 179), (118, 232), (127, 85)], 3_800)
  alike = List.filled_by(24, at => (130 + at * 37 % 110, 110 + at * 53 % 130))
  _ = order(director, "alike", roll_ends, alike, 5_000)
  stop(server)
}
