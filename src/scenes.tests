// Helpers for the tests that run the real server on a simulated network, disk and clock.
import json { Json }
import server/scenarios { Reply, TestClient, anonymous, as_user }
import ./main

pub fn with_server(scene: fn()) {
  director = ["DIRECTOR_NAME=director", "DIRECTOR_PASSWORD=director password"]
  scenarios.run(main.main, settings: director, scene)
}

pub data Person { id: Text, client: TestClient }

fn enter(path: Str, name: Str) -> Person {
  reply = anonymous().post(path, "name={name}&password={name}+password", :form)
  Person { id: reply.text_at("id"), client: as_user(name).with_login(reply) }
}

pub fn sign_up(name: Str) -> Person { enter("/join", name) }
pub fn signed_in(name: Str) -> Person { enter("/login", name) }

pub fn Person.with_key(self, key: Str) -> Person {
  Person { id: @id, client: @client.with_header("idempotency-key", key) }
}

// One field of each item in a reply's list.
pub fn column(reply: Reply, list: Str, field: Str) -> List<Text> {
  List.filled_by(reply.int_at("{list}.size"), at => reply.text_at("{list}.{at}.{field}"))
}

pub fn Person.add_roll(self, paper: Str, width_mm: Int, length_mm: Int) -> Reply {
  roll = json.object().put("paper", paper).put("width_mm", width_mm).put("length_mm", length_mm)
  @client.post("/rolls", roll.finish())
}

pub fn Person.set_role(self, member: Person, role: Str) -> Reply {
  @client.put("/members/{member.id}/role", json.object().put("role", role).finish())
}

// Signs someone up, and has the director give them a role.
pub fn hire(name: Str, role: Str) -> Person {
  person = sign_up(name)
  expect signed_in("director").set_role(person, role).status() == 200
  person
}

pub fn Person.grant(self, exhibitor: Person, length_mm: Int) -> Reply {
  grant = json.object().put("length_mm", length_mm)
  @client.post("/exhibitors/{exhibitor.id}/grants", grant.finish())
}

pub fn Person.left_mm(self) -> Int { @client.get("/exhibitors/{@id}").int_at("left_mm") }
pub fn Person.reserve_mm(self) -> Int { @client.get("/reserve").int_at("reserve_mm") }

// Signs someone up, and has the director grant them a share.
pub fn exhibitor(name: Str, share_mm: Int) -> Person {
  person = sign_up(name)
  expect signed_in("director").grant(person, share_mm).status() == 201
  person
}

pub data WantedPrint is Json { paper: Text, width_mm: Int, height_mm: Int }

pub fn order_body(prints: [WantedPrint]) -> Text { json.object().put("prints", prints).finish() }

// The body of an order for prints of these widths and heights, with no borders.
pub fn list_of(sizes: [(Int, Int)], paper: Str = "matte") -> Text {
  order_body(sizes.map(((width_mm, height_mm)) => WantedPrint { paper, width_mm, height_mm }))
}

pub fn Person.order(self, sizes: [(Int, Int)], paper: Str = "matte") -> Reply {
  @client.post("/orders", list_of(sizes, paper))
}

pub fn Person.cancel(self, order: Str) -> Reply { @client.post("/orders/{order}/cancel", "") }

pub fn Person.correct_length(self, roll: Str, length_mm: Int) -> Reply {
  @client.put("/rolls/{roll}/length", json.object().put("length_mm", length_mm).finish())
}

pub fn Person.correct_width(self, roll: Str, width_mm: Int) -> Reply {
  @client.put("/rolls/{roll}/width", json.object().put("width_mm", width_mm).finish())
}

pub fn Person.spoil(self, row: Str, cause: Str) -> Reply {
  @client.post(
    "/rows/{row}/spoil",
    json.object().put("cause", cause).put("note", "banding").finish(),
  )
}

pub fn Person.ask_for(self, row: Str) -> Reply { @client.post("/rows/{row}/reprint", "") }

pub fn Person.print(self, row: Str) -> Reply { @client.post("/rows/{row}/print", "") }

pub fn Person.waiting(self) -> List<Text> {
  column(@client.get("/awaiting-reprint"), "items", "id")
}

// A waiting row of too many prints to search in full. The planner only finds room for it once
// `stub`, a roll of 100 x 10, is gone. So shortening that roll leaves a reprint that can be made.
pub data AwkwardRow { id: Text, stub: Text }

pub fn Person.spoil_awkward_row(self, owner: Person, paper: Str) -> AwkwardRow {
  _ = @add_roll(paper, 2_000, 30)
  _ = @grant(owner, 30)
  sizes = [(30, 50), (30, 50), (30, 20)] + List.filled(5, (10, 50)) + List.filled(5, (20, 60))
  id = owner.order(sizes, paper).text_at("rows.0.id")
  _ = @spoil(id, "shop")

  stub = @add_roll(paper, 100, 10).text_at("id")
  for width_mm in [70, 60] { _ = @add_roll(paper, width_mm, 10) }
  expect @add_roll(paper, 50, 240).json_at("reprints") == "[]"
  AwkwardRow { id, stub }
}

// A rag roll of 3,000 mm has Awa's rows `a` of 500 mm and `b` of 400, and then Modibo's `c` of 550.
// She was granted 1,500 and he 1,000, so the reserve is 500. `awas` and `modibos` are their orders.
pub data Queued {
  director: Person,
  printer: Person,
  awa: Person,
  modibo: Person,
  rag: Text,
  awas: Text,
  modibos: Text,
  a: Text,
  b: Text,
  c: Text,
}

pub fn open_queue() -> Queued {
  (director, printer) = (signed_in("director"), hire("moussa", "printer"))
  rag = director.add_roll("rag", 610, 3_000).text_at("id")
  (awa, modibo) = (exhibitor("awa", 1_500), exhibitor("modibo", 1_000))
  (first, second) = (awa.order([(600, 500), (600, 400)], "rag"), modibo.order([(600, 550)], "rag"))
  (awas, modibos) = (first.text_at("id"), second.text_at("id"))
  (a, b, c) = (first.text_at("rows.0.id"), first.text_at("rows.1.id"), second.text_at("rows.0.id"))
  Queued { director, printer, awa, modibo, rag, awas, modibos, a, b, c }
}

pub fn Queued.cutting_list(self) -> Reply { @printer.client.get("/rolls/{@rag}/rows") }

// `rows` has the id and the `start_mm` of each row that should be in the rag's queue.
pub fn Queued.expect_queue(self, rows: [(Text, Int)], printed_mm: Int, used_mm: Int) {
  queue = @printer.client.get("/rolls/{@rag}/queue")
  expect column(queue, "items", "id") == rows.map(((id, _)) => id)
  expect column(queue, "items", "start_mm") == rows.map(((_, start_mm)) => "{start_mm}")

  rolls = @awa.client.get("/rolls")
  expect rolls.int_at("items.0.printed_mm") == printed_mm
  expect rolls.int_at("items.0.used_mm") == used_mm
}
