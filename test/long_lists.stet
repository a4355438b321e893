// Orders 200 prints from the built server, in the lists that are slowest to lay out on a few rolls.
import exec
import json { Json }
import ./serving { Order, Person, Print, Roll, Saved, enter, start }

const max_prints = 200

// Orders the sizes in turn, from new rolls of these widths and lengths. Returns the charge.
fn order(
  director: Person,
  paper: Str,
  rolls: [(Int, Int)],
  sizes: [(Int, Int)],
  share_mm: Int,
) -> Int {
  for (width_mm, length_mm) in rolls {
    _ = director.api.post_json<Saved>("/rolls", json.encode(Roll { paper, width_mm, length_mm }))
  }

  exhibitor = enter("/join", paper)
  grant = json.object().put("length_mm", share_mm).finish()
  _ = director.api.post_json<Saved>("/exhibitors/{exhibitor.id}/grants", grant)
  prints = List.filled_by(max_prints, at => {
    (width_mm, height_mm) = sizes[at % sizes.size]
    Print { title: "", paper, width_mm, height_mm, border_mm: 0 }
  })

  began = Clock.monotonic()
  placed = exhibitor.api.post_json<Order>("/orders", json.object().put("prints", prints).finish())
  accepted = placed.rows.sum(row => row.prints.size)
  Console.print("{paper}: {accepted} prints, {placed.charge_mm} mm, {Clock.monotonic() - began}")
  placed.charge_mm
}

fn main() {
  server = start()
  director = enter("/login", "director")
  long_rolls = [(610, 200_000), (914, 200_000), (1_118, 200_000)]
  roll_ends = [(610, 3_000), (914, 2_000), (1_118, 1_500), (1_524, 900)]

  if order(director, "pairs", long_rolls, [(500, 700), (600, 600)], 70_000) != 70_000 {
    panic("two sizes don't cost the least")
  }

  _ = order(director, "stamps", long_rolls, [(13, 10), (14, 12)], 23)
  _ = order(director, "cards", roll_ends, [(114, 179), (118, 232), (127, 85)], 3_800)
  alike = List.filled_by(24, at => (130 + at * 37 % 110, 110 + at * 53 % 130))
  _ = order(director, "alike", roll_ends, alike, 5_000)
  if exec.stop(server, :term, 10s) is not :exited(0) { panic("the server didn't stop cleanly") }
}
