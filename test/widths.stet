// Widens a roll while a thousand rows of ten prints wait for it. Then it narrows a roll that has
// ten thousand rows.
import json
import web
import ./serving {
  Outcome, Person, enter, full_list_of, max_length_mm, prints_in, start, stop, timed,
}

const waiting_rows = 1_000
const queued_rows = 10_000
const share_mm = 2_000_000

// Returns the reply's body.
fn correct(curator: Person, roll: Str, width_mm: Int, status: Int) -> List<u8> {
  body = json.object().put("width_mm", width_mm).finish()
  request = web.Request { method: "PUT", body: :json(body) }
  (answer, took) = timed(() => curator.api.send("/rolls/{roll}/width", request))
  :response(response) = answer else panic("the server didn't answer")
  Console.print("to {width_mm} mm: {response.status}, {took}")
  if response.status != status { panic("the status is wrong") }
  response.body
}

fn widen_for_waiting_rows(director: Person) {
  _ = director.add_roll("rag", 1_100, waiting_rows * 150)
  roll = director.add_roll("rag", 100, max_length_mm)
  awa = director.add_exhibitor("awa", share_mm)
  for row in awa.order_rows(full_list_of("rag", 110, 150), waiting_rows) {
    _ = director.blame_shop(row.id)
  }

  repeater = director.with_key("wider")
  reply = correct(repeater, roll, 610, status: 200)
  if prints_in(json.decode<Outcome>(reply).reprints) != 10 * waiting_rows {
    panic("the wrong prints are made")
  }

  if correct(repeater, roll, 610, status: 200) != reply { panic("a retry gets another reply") }
}

fn narrow_under_many_rows(director: Person) {
  roll = director.add_roll("matte", 19, max_length_mm)
  modibo = director.add_exhibitor("modibo", share_mm)
  _ = modibo.order_rows(full_list_of("matte", 10, 10), queued_rows)
  _ = correct(director, roll, 9, status: 409)
  _ = correct(director, roll, 10, status: 200)
}

fn main() {
  server = start()
  director = enter("/login", "director")
  widen_for_waiting_rows(director)
  narrow_under_many_rows(director)
  stop(server)
}
