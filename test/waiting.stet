// Brings paper to the built server while a thousand rows of ten prints wait, among the most rolls.
import json
import web
import ./serving {
  Listed, Outcome, Person, Row, enter, full_list_of, prints_in, start, stop, timed,
}

const waiting_rows = 1_000
const row_mm = 150

// Sends the request twice with one key, and expects the same reprints of that many prints.
fn bring(curator: Person, method: Str, path: Url, body: Str, key: Str, prints: Int) {
  api = curator.with_key(key).api
  request = web.Request { method, body: :json(body) }
  (made, took) = timed(() => json.decode<Outcome>(api.request(path, request).body).reprints)
  Console.print("{key}: {made.size} new rows, {took}")
  if prints_in(made) != prints { panic("the wrong prints are made") }

  again = json.decode<Outcome>(api.request(path, request).body).reprints
  if again != made { panic("a retry gets another reply") }
}

fn main() {
  server = start()
  director = enter("/login", "director")

  // Awa's orders use up the rag, and all of the other paper is hers too.
  _ = director.add_roll("rag", 1_100, waiting_rows * row_mm)
  for _ in 0..994 { _ = director.add_roll("matte", 610, 1_000) }
  awa = director.add_exhibitor("awa", waiting_rows * row_mm + 994_000)
  rows = awa.order_rows(full_list_of("rag", 110, row_mm), waiting_rows)

  // The ends of these rolls hold nine prints, so each row is searched in full and still waits.
  for _ in 0..3 { _ = director.add_roll("rag", 330, row_mm) }
  for row in rows { _ = director.blame_shop(row.id) }

  grants: Url = "/exhibitors/{awa.id}/grants"
  bring(director, "POST", grants, `{"length_mm":-994000}`, "negative-grant", prints: 0)

  // No roll holds a copy, so every row is laid out again.
  narrow = director.add_roll("rag", 610, 0)
  bring(
    director,
    "PUT",
    "/rolls/{narrow}/length",
    `{"length_mm":10000000}`,
    "correction",
    prints: 10 * waiting_rows,
  )
  if not director.api.get_json<Listed<Row>>("/awaiting-reprint").items.is_empty() {
    panic("a row still waits")
  }

  stop(server)
}
