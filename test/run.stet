// Runs the built server, for what a simulation can't show: real sockets and files, and the largest
// order on the most rolls.
import exec
import json { Json }
import random
import ./serving {
  Order, Person, enter, list_of, max_length_mm, max_prints, max_rolls, print_of, prints_in, start,
  stop,
}

data Allowance is Json { charged_mm: Int }

// Each paper is hard on the planner in its own way.
fn stock(curator: Person) {
  _ = curator.add_roll("plain", 1_118, max_length_mm)
  _ = curator.add_roll("huge", 100_000, max_length_mm)
  for i in 0..5 { _ = curator.add_roll("scarce", 1_000 + i, 600) }

  // The rest of the rolls, after those seven.
  for i in 7..max_rolls { _ = curator.add_roll("ends", 300 + i, 700) }
}

fn longest_list(paper: Str) -> Text {
  var rng = random.new(1)
  prints = List.filled_by(max_prints, _ => {
    (width_mm, height_mm) = (200 + rng.below(300), 200 + rng.below(400))
    print_of(paper, width_mm, height_mm, border_mm: 5)
  })

  list_of(prints)
}

fn main() {
  var server = start()
  director = enter("/login", "director")
  stock(director)
  awa = director.add_exhibitor("awa", max_length_mm)

  var orders = List<Order>()
  for paper in ["plain", "huge", "scarce", "ends"] {
    order = awa.timed_order(paper, longest_list(paper))
    if order.charge_mm != order.rows.sum(row => row.length_mm) { panic("the charge is wrong") }
    if paper != "scarce" and prints_in(order.rows) != max_prints { panic("a print is left out") }
    orders.push(order)
  }

  // Most of this list is over the allowance, and each such print is tried again at every step.
  seydou = director.add_exhibitor("seydou", 8_000)
  partial = seydou.timed_order("ends, on a small allowance", longest_list("ends"))
  if not (7_500 <= partial.charge_mm <= 8_000) { panic("the allowance isn't used as it should be") }

  crowded = orders[1].rows[0]
  outcome = director.blame_shop(crowded.id)
  if outcome.reprints.flat_map(row => row.prints) != crowded.prints { panic("the reprint differs") }
  orders[1].rows[0].is_printed = true

  // It's all really on the disk.
  _ = exec.stop(server, :kill, 0s)
  server = start()
  for order in orders {
    if awa.api.get_json<Order>("/orders/{order.id}") != order { panic("an order is lost") }
  }

  charged_mm = awa.api.get_json<Allowance>("/exhibitors/{awa.id}").charged_mm
  if charged_mm != orders.sum(order => order.charge_mm) { panic("the allowance is wrong") }
  stop(server)
}
