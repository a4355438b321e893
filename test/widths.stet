// Widens a roll while a thousand rows of ten prints wait for it. Then it narrows a roll that has
// ten thousand rows.
import exec
import json { Json }
import web
import ./serving { Order, Outcome, Person, Print, Roll, Row, Saved, enter, start }

const waiting_rows = 1_000
const queued_rows = 10_000
const max_prints = 200

fn list_of(paper: Str, width_mm: Int, height_mm: Int) -> Text {
  print = Print { title: "é".repeat(100), paper, width_mm, height_mm, border_mm: 0 }
  json.object().put("prints", List.filled(max_prints, print)).finish()
}

fn add_roll(curator: Person, paper: Str, width_mm: Int, length_mm: Int) -> Text {
  curator.api.post_json<Saved>("/rolls", json.encode(Roll { paper, width_mm, length_mm })).id
}

fn exhibitor(curator: Person, name: Str) -> Person {
  person = enter("/join", name)
  _ = curator.api.post_json<Saved>("/exhibitors/{person.id}/grants", `{"length_mm":2000000}`)
  person
}

// Returns the reply's body.
fn correct(curator: Person, roll: Str, width_mm: Int, status: Int) -> List<u8> {
  body = json.object().put("width_mm", width_mm).finish()
  request = web.Request { method: "PUT", body: :json(body) }
  began = Clock.monotonic()
  :response(response) =
    curator.api.send("/rolls/{roll}/width", request) else panic("the server didn't answer")
  Console.print("to {width_mm} mm: {response.status}, {Clock.monotonic() - began}")
  if response.status != status { panic("the status is wrong") }
  response.body
}

fn widen_for_waiting_rows(director: Person) {
  _ = add_roll(director, "rag", 1_100, waiting_rows * 150)
  roll = add_roll(director, "rag", 100, 10_000_000)
  awa = exhibitor(director, "awa")
  list = list_of("rag", 110, 150)
  var rows = List<Row>()
  while rows.size < waiting_rows { rows.append(awa.api.post_json<Order>("/orders", list).rows) }
  for row in rows {
    _ = director.api.post_json<Outcome>("/rows/{row.id}/spoil", `{"cause":"shop"}`)
  }

  repeater = director.with_key("wider")
  reply = correct(repeater, roll, 610, status: 200)
  if json.decode<Outcome>(reply).reprints.sum(row => row.prints.size) != 10 * waiting_rows {
    panic("the wrong prints are made")
  }

  if correct(repeater, roll, 610, status: 200) != reply { panic("a retry gets another reply") }
}

fn narrow_under_many_rows(director: Person) {
  roll = add_roll(director, "matte", 19, 10_000_000)
  modibo = exhibitor(director, "modibo")
  for _ in 0..queued_rows / max_prints {
    _ = modibo.api.post_json<Saved>("/orders", list_of("matte", 10, 10))
  }

  _ = correct(director, roll, 9, status: 409)
  _ = correct(director, roll, 10, status: 200)
}

fn main() {
  server = start()
  director = enter("/login", "director")
  widen_for_waiting_rows(director)
  narrow_under_many_rows(director)
  if exec.stop(server, :term, 10s) is not :exited(0) { panic("the server didn't stop cleanly") }
}
