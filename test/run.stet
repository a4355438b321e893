// Runs the built server, for what a simulation can't show: real sockets and files, and the largest
// order on the most rolls.
import exec
import json { Json }
import random
import ./serving { Order, Outcome, Print, Roll, Saved, enter, start }

const max_rolls = 1_000
const max_prints = 200

data Allowance is Json { charged_mm: Int }

// Each paper is hard on the planner in its own way.
fn stock() -> List<Roll> {
  var rolls: List<Roll> = [
    Roll { paper: "plain", width_mm: 1_118, length_mm: 10_000_000 },
    Roll { paper: "huge", width_mm: 100_000, length_mm: 10_000_000 },
  ]

  for i in 0..5 {
    rolls.push(Roll { paper: "scarce", width_mm: 1_000 + i, length_mm: 600 })
  }

  while rolls.size < max_rolls {
    rolls.push(Roll { paper: "ends", width_mm: 300 + rolls.size, length_mm: 700 })
  }

  rolls
}

fn longest_list(paper: Str) -> Text {
  var rng = random.new(1)
  prints = List.filled_by(max_prints, _ => {
    (width_mm, height_mm) = (200 + rng.below(300), 200 + rng.below(400))
    Print { title: "é".repeat(100), paper, width_mm, height_mm, border_mm: 5 }
  })

  json.object().put("prints", prints).finish()
}

fn main() {
  var server = start()
  (director, awa) = (enter("/login", "director"), enter("/join", "awa"))
  for roll in stock() {
    _ = director.api.post_json<Saved>("/rolls", json.encode(roll))
  }

  _ = director.api.post_json<Saved>("/exhibitors/{awa.id}/grants", `{"length_mm":10000000}`)

  var orders = List<Order>()
  for paper in ["plain", "huge", "scarce", "ends"] {
    began = Clock.monotonic()
    order = awa.api.post_json<Order>("/orders", longest_list(paper))
    accepted = order.rows.sum(row => row.prints.size)
    Console.print("{paper}: {accepted} prints, {order.charge_mm} mm, {Clock.monotonic() - began}")
    if order.charge_mm != order.rows.sum(row => row.length_mm) { panic("the charge is wrong") }
    if paper != "scarce" and accepted != max_prints { panic("a print is left out") }
    orders.push(order)
  }

  // Most of this list is over the allowance, and each such print is tried again at every step.
  seydou = enter("/join", "seydou")
  _ = director.api.post_json<Saved>("/exhibitors/{seydou.id}/grants", `{"length_mm":8000}`)
  began = Clock.monotonic()
  partial = seydou.api.post_json<Order>("/orders", longest_list("ends"))
  Console.print("ends, on a small allowance: {partial.charge_mm} mm, {Clock.monotonic() - began}")
  if not (7_500 <= partial.charge_mm <= 8_000) { panic("the allowance isn't used as it should be") }

  crowded = orders[1].rows[0]
  outcome = director.api.post_json<Outcome>("/rows/{crowded.id}/spoil", `{"cause":"shop"}`)
  if outcome.reprints.flat_map(row => row.prints) != crowded.prints { panic("the reprint differs") }
  orders[1].rows[0].is_printed = true

  // It's all really on the disk.
  _ = exec.stop(server, :kill, 0s)
  server = start()
  for order in orders {
    if awa.api.get_json<Order>("/orders/{order.id}") != order { panic("an order is lost") }
  }

  charged_mm = awa.api.get_json<Allowance>("/exhibitors/{awa.id}").charged_mm
  if charged_mm != orders.sum(order => order.charge_mm) { panic("the allowance is wrong") }
  if exec.stop(server, :term, 10s) is not :exited(0) { panic("the server didn't stop cleanly") }
}
