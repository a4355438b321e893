// What the scripts share. PROGRAM is the server's path, and URL is where it will listen.
import exec
import json { Json }
import settings
import web

const password = "a long password"

// The limits that README.md gives.
pub const max_rolls = 1_000
pub const max_prints = 200
pub const max_orders = 1_000
pub const max_length_mm = 10_000_000

data Login is Json { name: Text, password: Text }
data Session is Json { id: Text, token: Text }
data Roll is Json { paper: Text, width_mm: Int, length_mm: Int }
data Saved is Json { id: Text }
pub data Print is Json { title: Text, paper: Text, width_mm: Int, height_mm: Int, border_mm: Int }

pub data Row is Json {
  id: Text,
  start_mm: Int,
  length_mm: Int,
  is_printed: Bool,
  prints: List<Print>,
}

pub data Order is Json { id: Text, charge_mm: Int, rows: List<Row> }
pub data Outcome is Json { reprints: List<Row> }
pub data Listed<T: Owned> { items: List<T>, next: Text? }
pub Listed<T: Json + Owned> is Json

// Starts the server, and waits until it says that it's ready.
pub fn start() -> exec.Child {
  program = settings.program("PROGRAM") else panic("PROGRAM isn't set")
  options = exec.Start {
    output: :pipe,
    env: [
      exec.Variable { name: "DIRECTOR_NAME", value: "director" },
      exec.Variable { name: "DIRECTOR_PASSWORD", value: password },
    ],
    overrides: exec.any_environment(),
  }

  :started(server) = exec.start(program, options) else panic("the server didn't start")
  if Exec.stream(server, :output)?.next() is none { panic("the server didn't start") }
  server
}

pub fn stop(server: exec.Child) {
  if exec.stop(server, :term, 10s) is not :exited(0) { panic("the server didn't stop cleanly") }
}

// Returns the work's result, and how long it took.
pub fn timed<T: Owned, E>(work: fn() -> T fails E) -> (T, Duration) {
  began = Clock.monotonic()
  done = work()
  (done, Clock.monotonic() - began)
}

// It has the longest title that's allowed.
pub fn print_of(paper: Str, width_mm: Int, height_mm: Int, border_mm: Int = 0) -> Print {
  Print { title: "é".repeat(100), paper, width_mm, height_mm, border_mm }
}

// The body of an order.
pub fn list_of(prints: [Print]) -> Text { json.object().put("prints", prints).finish() }

// The body of an order for the most prints that are allowed, all of one size.
pub fn full_list_of(paper: Str, width_mm: Int, height_mm: Int) -> Text {
  list_of(List.filled(max_prints, print_of(paper, width_mm, height_mm)))
}

pub fn prints_in(rows: [Row]) -> Int { rows.sum(row => row.prints.size) }

pub data Person { id: Text, api: web.Client }

pub fn enter(path: Url, name: Str) -> Person {
  url = settings.url("URL") else panic("URL isn't set")
  var api = web.Client { site: web.site(url) }
  session = api.post_json<Session>(path, json.encode(Login { name, password }))
  api.auth = web.bearer_from_secret(copy session.token, url)
  Person { id: session.id, api }
}

pub fn Person.with_key(self, key: Str) -> Person {
  Person { id: @id, api: web.Client { ..@api, headers: [("idempotency-key", key)] } }
}

// Returns the roll's id.
pub fn Person.add_roll(self, paper: Str, width_mm: Int, length_mm: Int) -> Text {
  @api.post_json<Saved>("/rolls", json.encode(Roll { paper, width_mm, length_mm })).id
}

// Signs someone up, and grants them a share.
pub fn Person.add_exhibitor(self, name: Str, share_mm: Int) -> Person {
  exhibitor = enter("/join", name)
  grant = json.object().put("length_mm", share_mm).finish()
  _ = @api.post_json<Saved>("/exhibitors/{exhibitor.id}/grants", grant)
  exhibitor
}

pub fn Person.order(self, list: Str) -> Order { @api.post_json<Order>("/orders", list) }

// Orders the list, and prints what it got and how long that took.
pub fn Person.timed_order(self, label: Str, list: Str) -> Order {
  (order, took) = timed(() => @order(list))
  Console.print("{label}: {prints_in(order.rows)} prints, {order.charge_mm} mm, {took}")
  order
}

// Orders the list again and again, until it has this many rows.
pub fn Person.order_rows(self, list: Str, count: Int) -> List<Row> {
  var rows = List<Row>()
  while rows.size < count { rows.append(@order(list).rows) }
  rows
}

pub fn Person.blame_shop(self, row: Str) -> Outcome {
  @api.post_json<Outcome>("/rows/{row}/spoil", `{"cause":"shop"}`)
}

pub fn Person.cancel(self, order: Str) -> Order {
  @api.post_json<Order>("/orders/{order}/cancel", "\{}")
}

data Refusal is Json { error: Text }

// Sends a request that should be refused, and returns the error's code.
pub fn Person.refusal(self, path: Url, body: Str) -> Text {
  :response(response) = @api.send(path, web.Request { method: "POST", body: :json(body) })
    else panic("the server didn't answer")
  json.decode<Refusal>(response.body).error
}

// All of the pages of a roll's queue.
pub fn Person.queue(self, roll: Str) -> List<Row> {
  var rows = List<Row>(), cursor = ""
  loop {
    page = @api.get_json<Listed<Row>>("/rolls/{roll}/queue?limit=200&from={cursor}")
    rows.extend(page.items)
    cursor = page.next else return rows
  }
}
