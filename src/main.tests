// Tests that find every route by themselves.
import json
import server/access_test { Customer }
import server/request_search
import server/scenarios
import ./scenes { signed_in, sign_up, with_server }

with scenarios

fn set_up_photographer(name: Str) -> Customer {
  (photographer, spare, director) = (sign_up(name), signed_in(name).client, signed_in("director"))
  _ = director.add_roll("matte", 610, 2_000)
  _ = director.grant(photographer, 1_000)
  print = `{"title":"Dawn","paper":"matte","width_mm":200,"height_mm":300,"border_mm":5}`
  wanted = "\{\"prints\":[{print.replace("Dawn", name)}]}"
  _ = photographer.client.post("/previews", wanted)
  for cause in ["shop", "photographer"] {
    row = photographer.client.post("/orders", wanted).text_at("rows.0.id")
    _ = director.client.post("/rows/{row}/spoil", json.object().put("cause", cause).finish())
  }

  Customer {
    people: [photographer.client],
    staff: [director.client],
    staff_only: [
      "POST /rolls",
      "GET /rolls/:id/rows",
      "/members/*",
      "GET /reserve",
      "GET /exhibitors",
      "POST /exhibitors/*",
      "/rows/*",
      "GET /awaiting-reprint",
    ],
    leavers: [(spare, spare.new_request("POST", "/logout", ""))],
  }
}

test "each route keeps photographers apart" {
  set_time_limit(5m)
  access_test.run(with_server, set_up_photographer, [:shared_reply("GET /rolls")])
}

test "no sequence of requests breaks a rule" (seed: request_search.Seed) {
  request_search.run(with_server, seed, set_up_photographer)
}
