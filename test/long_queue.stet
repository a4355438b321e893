// Cancels the largest order with a thousand rows of ten prints behind it, and then prints those.
// Then it cancels as many orders as an exhibitor may place.
import exec
import json { Json }
import ./serving { Order, Print, Roll, Row, Saved, enter, start }

const rows_behind = 1_000
const row_mm = 150
const max_prints = 200
const max_orders = 1_000

data Printed is Json { rows: List<Row> }

fn list_of(count: Int, width_mm: Int) -> Text {
  print = Print { title: "é".repeat(100), paper: "rag", width_mm, height_mm: row_mm, border_mm: 0 }
  json.object().put("prints", List.filled(count, print)).finish()
}

fn main() {
  server = start()
  (director, awa) = (enter("/login", "director"), enter("/join", "awa"))
  modibo = enter("/join", "modibo")
  rag = Roll { paper: "rag", width_mm: 1_100, length_mm: 1_000_000 }
  roll = director.api.post_json<Saved>("/rolls", json.encode(rag)).id
  for id in [awa.id, modibo.id] {
    _ = director.api.post_json<Saved>("/exhibitors/{id}/grants", `{"length_mm":500000}`)
  }

  mistake = awa.api.post_json<Order>("/orders", list_of(max_prints, 1_100))
  var behind = List<Row>()
  while behind.size < rows_behind {
    behind.append(modibo.api.post_json<Order>("/orders", list_of(max_prints, 110)).rows)
  }

  var began = Clock.monotonic()
  cancelled = awa.cancel(mistake.id)
  Console.print("cancel {mistake.rows.size} rows: {Clock.monotonic() - began}")
  if cancelled.charge_mm != 0 or not cancelled.rows.is_empty() { panic("a row is still charged") }

  for edit row in behind { row.start_mm -= mistake.charge_mm }
  if director.queue(roll) != behind { panic("the queue hasn't closed up") }

  for edit row in behind { row.is_printed = true }
  (printer, last) = (director.with_key("all of it"), behind[behind.size - 1].id)
  for attempt in ["print", "retry"] {
    began = Clock.monotonic()
    printed = printer.api.post_json<Printed>("/rows/{last}/print", "\{}").rows
    Console.print("{attempt} {printed.size} rows: {Clock.monotonic() - began}")
    if printed != behind { panic("the wrong rows are printed") }
  }

  for _ in 1..max_orders {
    _ = awa.cancel(awa.api.post_json<Order>("/orders", list_of(1, 110)).id)
  }

  if awa.refusal("/orders", list_of(1, 110)) != "too_many_orders" {
    panic("a cancelled order doesn't count")
  }

  if exec.stop(server, :term, 10s) is not :exited(0) { panic("the server didn't stop cleanly") }
}
