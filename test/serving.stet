// What the scripts share. PROGRAM is the server's path, and URL is where it will listen.
import exec
import json { Json }
import settings
import web

const password = "a long password"

data Login is Json { name: Text, password: Text }
data Session is Json { id: Text, token: Text }
pub data Roll is Json { paper: Text, width_mm: Int, length_mm: Int }
pub data Saved is Json { id: Text }
pub data Print is Json { title: Text, paper: Text, width_mm: Int, height_mm: Int, border_mm: Int }

pub data Row is Json {
  id: Text,
  start_mm: Int,
  length_mm: Int,
  is_printed: Bool,
  prints: List<Print>,
}

pub data Order is Json { id: Text, charge_mm: Int, rows: List<Row> }
pub data Outcome is Json { reprints: List<Row> }
pub data Listed<T: Owned> { items: List<T>, next: Text? }
pub Listed<T: Json + Owned> is Json

// Starts the server, and waits until it says that it's ready.
pub fn start() -> exec.Child {
  program = settings.program("PROGRAM") else panic("PROGRAM isn't set")
  options = exec.Start {
    output: :pipe,
    env: [
      exec.Variable { name: "DIRECTOR_NAME", value: "director" },
      exec.Variable { name: "DIRECTOR_PASSWORD", value: password },
    ],
    overrides: exec.any_environment(),
  }

  :started(server) = exec.start(program, options) else panic("the server didn't start")
  if Exec.stream(server, :output)?.next() is none { panic("the server didn't start") }
  server
}

pub data Person { id: Text, api: web.Client }

pub fn enter(path: Url, name: Str) -> Person {
  url = settings.url("URL") else panic("URL isn't set")
  var api = web.Client { site: web.site(url) }
  session = api.post_json<Session>(path, json.encode(Login { name, password }))
  api.auth = web.bearer_from_secret(copy session.token, url)
  Person { id: session.id, api }
}

pub fn Person.with_key(self, key: Str) -> Person {
  Person { id: @id, api: web.Client { ..@api, headers: [("idempotency-key", key)] } }
}

pub fn Person.cancel(self, order: Str) -> Order {
  @api.post_json<Order>("/orders/{order}/cancel", "\{}")
}

data Refusal is Json { error: Text }

// Sends a request that should be refused, and returns the error's code.
pub fn Person.refusal(self, path: Url, body: Str) -> Text {
  :response(response) = @api.send(path, web.Request { method: "POST", body: :json(body) })
    else panic("the server didn't answer")
  json.decode<Refusal>(response.body).error
}

// All of the pages of a roll's queue.
pub fn Person.queue(self, roll: Str) -> List<Row> {
  var rows = List<Row>(), cursor = ""
  loop {
    page = @api.get_json<Listed<Row>>("/rolls/{roll}/queue?limit=200&from={cursor}")
    rows.extend(page.items)
    cursor = page.next else return rows
  }
}
