// Helpers for the tests that run the real server on a simulated network, disk and clock.
import json { Json }
import server/scenarios { Reply, TestClient, anonymous, as_user }
import ./main

pub fn with_server(scene: fn()) {
  director = ["DIRECTOR_NAME=director", "DIRECTOR_PASSWORD=director password"]
  scenarios.run(main.main, settings: director, scene)
}

pub data Person { id: Text, client: TestClient }

fn enter(path: Str, name: Str) -> Person {
  reply = anonymous().post(path, "name={name}&password={name}+password", :form)
  Person { id: reply.text_at("id"), client: as_user(name).with_login(reply) }
}

pub fn sign_up(name: Str) -> Person { enter("/join", name) }
pub fn signed_in(name: Str) -> Person { enter("/login", name) }

pub fn Person.add_roll(self, paper: Str, width_mm: Int, length_mm: Int) -> Reply {
  roll = json.object().put("paper", paper).put("width_mm", width_mm).put("length_mm", length_mm)
  @client.post("/rolls", roll.finish())
}

pub fn Person.set_role(self, member: Person, role: Str) -> Reply {
  @client.put("/members/{member.id}/role", json.object().put("role", role).finish())
}

// Signs someone up, and has the director give them a role.
pub fn hire(name: Str, role: Str) -> Person {
  person = sign_up(name)
  expect signed_in("director").set_role(person, role).status() == 200
  person
}

pub fn Person.grant(self, exhibitor: Person, length_mm: Int) -> Reply {
  grant = json.object().put("length_mm", length_mm)
  @client.post("/exhibitors/{exhibitor.id}/grants", grant.finish())
}

pub fn Person.left_mm(self) -> Int { @client.get("/exhibitors/{@id}").int_at("left_mm") }
pub fn Person.reserve_mm(self) -> Int { @client.get("/reserve").int_at("reserve_mm") }

// Signs someone up, and has the director grant them a share.
pub fn exhibitor(name: Str, share_mm: Int) -> Person {
  person = sign_up(name)
  expect signed_in("director").grant(person, share_mm).status() == 201
  person
}

data Wanted is Json { paper: Text, width_mm: Int, height_mm: Int }

// The body of an order for prints of these widths and heights, with no borders.
pub fn list_of(sizes: [(Int, Int)], paper: Str = "matte") -> Text {
  prints = sizes.map(((width_mm, height_mm)) => Wanted { paper, width_mm, height_mm })
  json.object().put("prints", prints).finish()
}

pub fn Person.order(self, sizes: [(Int, Int)], paper: Str = "matte") -> Reply {
  @client.post("/orders", list_of(sizes, paper))
}

pub fn Person.correct_roll(self, roll: Str, length_mm: Int) -> Reply {
  @client.put("/rolls/{roll}/length", json.object().put("length_mm", length_mm).finish())
}

pub fn Person.spoil(self, row: Str, cause: Str) -> Reply {
  @client.post(
    "/rows/{row}/spoil",
    json.object().put("cause", cause).put("note", "banding").finish(),
  )
}

pub fn Person.ask_for(self, row: Str) -> Reply { @client.post("/rows/{row}/reprint", "") }

// A waiting row of too many prints to search in full. The planner only finds room for it once
// `stub`, a roll of 100 x 10, is gone. So shortening that roll leaves a reprint that can be made.
pub data AwkwardRow { id: Text, stub: Text }

pub fn Person.spoil_awkward_row(self, owner: Person, paper: Str) -> AwkwardRow {
  _ = @add_roll(paper, 2_000, 30)
  _ = @grant(owner, 30)
  sizes =
    List.filled(3, (20, 60)) + [(30, 20)] + List.filled(3, (30, 50)) + List.filled(6, (60, 10))
  id = owner.order(sizes, paper).text_at("rows.0.id")
  _ = @spoil(id, "shop")

  stub = @add_roll(paper, 100, 10).text_at("id")
  expect @add_roll(paper, 50, 260).json_at("reprints") == "[]"
  AwkwardRow { id, stub }
}
