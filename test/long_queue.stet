// Cancels the largest order with a thousand rows of ten prints behind it, and then prints those.
// Then it cancels as many orders as an exhibitor may place.
import json { Json }
import ./serving { Row, enter, full_list_of, list_of, max_orders, print_of, start, stop, timed }

const rows_behind = 1_000
const row_mm = 150

data Printed is Json { rows: List<Row> }

fn main() {
  server = start()
  director = enter("/login", "director")
  roll = director.add_roll("rag", 1_100, 1_000_000)
  (awa, modibo) =
    (director.add_exhibitor("awa", 500_000), director.add_exhibitor("modibo", 500_000))
  mistake = awa.order(full_list_of("rag", 1_100, row_mm))
  var behind = modibo.order_rows(full_list_of("rag", 110, row_mm), rows_behind)

  (cancelled, cancel_took) = timed(() => awa.cancel(mistake.id))
  Console.print("cancel {mistake.rows.size} rows: {cancel_took}")
  if cancelled.charge_mm != 0 or not cancelled.rows.is_empty() { panic("a row is still charged") }

  for edit row in behind { row.start_mm -= mistake.charge_mm }
  if director.queue(roll) != behind { panic("the queue hasn't closed up") }

  for edit row in behind { row.is_printed = true }
  (printer, last) = (director.with_key("all of it"), behind[behind.size - 1].id)
  for attempt in ["print", "retry"] {
    (printed, took) = timed(() => printer.api.post_json<Printed>("/rows/{last}/print", "\{}").rows)
    Console.print("{attempt} {printed.size} rows: {took}")
    if printed != behind { panic("the wrong rows are printed") }
  }

  postcard = list_of([print_of("rag", 110, row_mm)])
  for _ in 1..max_orders { _ = awa.cancel(awa.order(postcard).id) }
  if awa.refusal("/orders", postcard) != "too_many_orders" {
    panic("a cancelled order doesn't count")
  }

  stop(server)
}
