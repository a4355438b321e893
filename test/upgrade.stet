// Starts the built server on data that the last release without a queue saved, in before_queue/. A
// rag roll has Awa's rows of 500 and 400 mm, and then Modibo's of 550. She was granted 1,500.
import exec
import io
import json { Json }
import ./serving { Listed, Order, Row, enter, start, stop }

data Stock is Json { id: Text, used_mm: Int, printed_mm: Int }
data Allowance is Json { left_mm: Int }

const saved_files = embed "before_queue/"

fn main() {
  io.make_folders("data")
  for (name, bytes) in saved_files { io.save("data/{name}", bytes) }

  var server = start()
  (director, awa) = (enter("/login", "director"), enter("/login", "awa"))
  roll = awa.api.get_json<Listed<Stock>>("/rolls").items[0]
  rows = director.api.get_json<Listed<Row>>("/rolls/{roll.id}/rows").items
  if roll.printed_mm != 1_450 or rows.count(row => row.is_printed) != 3 {
    panic("an old row isn't printed")
  }

  if not director.queue(roll.id).is_empty() { panic("an old row is queued") }

  old_order = awa.api.get_json<Listed<Order>>("/exhibitors/{awa.id}/orders").items[0]
  if awa.refusal("/orders/{old_order.id}/cancel", "\{}") != "nothing_to_cancel" {
    panic("an old order is cancelled")
  }

  order = awa.order(`{"prints":[{"paper":"rag","width_mm":600,"height_mm":300}]}`)
  if order.rows[0].start_mm != 1_450 or order.rows[0].is_printed { panic("the new row is wrong") }

  // Old and new rows are still told apart when they're read from one journal.
  _ = exec.stop(server, :kill, 0s)
  server = start()
  if director.queue(roll.id) != order.rows { panic("the new row isn't queued") }

  _ = awa.cancel(order.id)
  if awa.api.get_json<Allowance>("/exhibitors/{awa.id}").left_mm != 600 {
    panic("the refund is wrong")
  }

  if awa.api.get_json<Listed<Stock>>("/rolls").items != [roll] { panic("the paper isn't back") }
  stop(server)
}
