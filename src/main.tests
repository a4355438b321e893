// Tests that find every route by themselves.
import json
import server/access_test { Customer }
import server/request_search
import server/scenarios
import ./scenes { signed_in, sign_up, with_server }

with scenarios

// Sends each route a request that works, which the tests then copy and vary.
fn set_up_photographer(name: Str) -> Customer {
  (photographer, spare, director) = (sign_up(name), signed_in(name).client, signed_in("director"))
  _ = director.set_role(sign_up("{name}-printer"), "printer")
  roll = director.add_roll("{name} matte", 610, 420).text_at("id")
  _ = director.grant(photographer, 420)

  print = json.object()
    .put("title", name)
    .put("paper", "{name} matte")
    .put("width_mm", 200)
    .put("height_mm", 300)
    .put("border_mm", 5)
    .finish()
  wanted = "\{\"prints\":[{print}]}"
  _ = photographer.client.post("/previews", wanted)
  rows = [0, 1].map(_ => photographer.client.post("/orders", wanted).text_at("rows.0.id"))

  _ = director.print(rows[0])

  // The roll is used up, so both reprints wait until there's paper.
  for row in rows {
    _ = director.client.post("/rows/{row}/spoil", `{"cause":"shop","note":"a"}`)
  }

  _ = director.correct_length(roll, 10_000)
  _ = director.correct_width(roll, 620)
  _ = director.grant(photographer, 1_210)

  // The printer asks for one reprint and gets it, and another is left waiting.
  awkward = director.spoil_awkward_row(photographer, "{name} silk")
  _ = director.correct_length(awkward.stub, 0)
  _ = director.ask_for(awkward.id)
  _ = director.add_roll("{name} rag", 610, 210)
  _ = director.spoil(photographer.order([(600, 210)], "{name} rag").text_at("rows.0.id"), "shop")

  // One order is cancelled, and another is left that can be.
  _ = director.grant(photographer, 200)
  queued = [0, 1].map(_ => photographer.order([(600, 100)], "{name} matte").text_at("id"))
  _ = photographer.cancel(queued[0])

  Customer {
    people: [photographer.client],
    staff: [director.client],
    staff_only: [
      "POST /rolls",
      "/rolls/:id/*",
      "/members/*",
      "GET /reserve",
      "GET /exhibitors",
      "POST /exhibitors/*",
      "/rows/*",
      "GET /awaiting-reprint",
    ],
    leavers: [(spare, spare.new_request("POST", "/logout", ""))],
  }
}

test "each route keeps photographers apart" {
  set_time_limit(5m)
  access_test.run(with_server, set_up_photographer, [:shared_reply("GET /rolls")])
}

test "no sequence of requests breaks a rule" (seed: request_search.Seed) {
  request_search.run(with_server, seed, set_up_photographer)
}
