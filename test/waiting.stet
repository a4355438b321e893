// Brings paper to the built server while a thousand rows of ten prints wait, among the most rolls.
import exec
import json { Json }
import web
import ./serving { Listed, Order, Outcome, Person, Print, Roll, Row, Saved, enter, start }

const waiting_rows = 1_000
const row_mm = 150

fn add_roll(curator: Person, paper: Str, width_mm: Int, length_mm: Int) -> Text {
  curator.api.post_json<Saved>("/rolls", json.encode(Roll { paper, width_mm, length_mm })).id
}

// Sends the request twice with one key, and expects the same reprints of that many prints.
fn bring(curator: Person, method: Str, path: Url, body: Str, key: Str, prints: Int) {
  api = curator.with_key(key).api
  request = web.Request { method, body: :json(body) }
  began = Clock.monotonic()
  made = json.decode<Outcome>(api.request(path, request).body).reprints
  Console.print("{key}: {made.size} new rows, {Clock.monotonic() - began}")
  if made.sum(row => row.prints.size) != prints { panic("the wrong prints are made") }

  again = json.decode<Outcome>(api.request(path, request).body).reprints
  if again != made { panic("a retry gets another reply") }
}

fn main() {
  server = start()
  (director, awa) = (enter("/login", "director"), enter("/join", "awa"))
  grants: Url = "/exhibitors/{awa.id}/grants"

  // Awa's orders use up the rag, and all of the other paper is hers too.
  _ = add_roll(director, "rag", 1_100, waiting_rows * row_mm)
  for _ in 0..994 { _ = add_roll(director, "matte", 610, 1_000) }
  _ = director.api.post_json<Saved>(
    grants,
    json.object().put("length_mm", waiting_rows * row_mm + 994_000).finish(),
  )
  postcard = Print {
    title: "é".repeat(100),
    paper: "rag",
    width_mm: 110,
    height_mm: row_mm,
    border_mm: 0,
  }

  list = json.object().put("prints", List.filled(200, postcard)).finish()
  var rows = List<Row>()
  while rows.size < waiting_rows { rows.append(awa.api.post_json<Order>("/orders", list).rows) }

  // The ends of these rolls hold nine prints, so each row is searched in full and still waits.
  for _ in 0..3 { _ = add_roll(director, "rag", 330, row_mm) }
  for row in rows {
    _ = director.api.post_json<Outcome>("/rows/{row.id}/spoil", `{"cause":"shop"}`)
  }

  bring(director, "POST", grants, `{"length_mm":-994000}`, "negative-grant", prints: 0)

  // No roll holds a copy, so every row is laid out again.
  narrow = add_roll(director, "rag", 610, 0)
  bring(
    director,
    "PUT",
    "/rolls/{narrow}/length",
    `{"length_mm":10000000}`,
    "correction",
    prints: 10 * waiting_rows,
  )
  if not director.api.get_json<Listed<Row>>("/awaiting-reprint").items.is_empty() {
    panic("a row still waits")
  }

  if exec.stop(server, :term, 10s) is not :exited(0) { panic("the server didn't stop cleanly") }
}
