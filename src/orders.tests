import tasks
import server/scenarios { anonymous }
import server/two_worlds
import ./scenes { column, exhibitor, list_of, sign_up, signed_in, with_server }

with scenarios

test "an order is charged the length of its layout" {
  with_server(() => {
    roll = signed_in("director").add_roll("Baryté", 610, 5_000).text_at("id")
    awa = exhibitor("awa", 1_000)
    wanted = `
      {"prints":[
      {"title":"Niger at dawn","paper":"baryté","width_mm":400,"height_mm":570,"border_mm":20},
      {"title":"Grand Marché","paper":"baryté","width_mm":600,"height_mm":900},
      {"title":"Tailor","paper":"BARYTÉ","width_mm":300,"height_mm":300},
      {"title":"Dancer","paper":"baryté","width_mm":290,"height_mm":290,"border_mm":5}]}
      `
    order = awa.client.post("/orders", wanted)
    expect order.status() == 201 and order.int_at("charge_mm") == 740 and awa.left_mm() == 260
    expect order.json_at("left_out")
      == `[{"rank":2,"title":"Grand Marché","reason":"over_allowance"}]`

    expect order.int_at("rows.size") == 2 and order.text_at("rows.0.roll") == roll
    expect order.json_at("rows.0.prints.0")
      == `{"rank":1,"title":"Niger at dawn","paper":"baryté","width_mm":400,"height_mm":570,`
        + `"border_mm":20,"is_turned":true,"x_mm":0,"across_mm":610,"along_mm":440}`
    expect order.int_at("rows.0.start_mm") == 0 and order.int_at("rows.0.length_mm") == 440
    expect order.int_at("rows.1.start_mm") == 440 and order.int_at("rows.1.length_mm") == 300
    expect order.int_at("rows.1.prints.1.x_mm") == 300

    expect awa.client.get("/orders/{order.text_at("id")}").body == order.body
    expect awa.client.get("/rolls").int_at("items.0.left_mm") == 4_260
  })
}

test "a preview shows the layout that an order gets, and costs nothing" {
  with_server(() => {
    _ = signed_in("director").add_roll("matte", 610, 5_000)
    (awa, sizes) = (exhibitor("awa", 500), [(300, 300), (600, 600), (300, 200)])
    previewed = awa.client.post("/previews", list_of(sizes))
    expect previewed.int_at("charge_mm") == 300 and awa.left_mm() == 500

    order = awa.order(sizes)
    for field in ["charge_mm", "left_out", "rows.0.roll", "rows.0.length_mm", "rows.0.prints"] {
      expect previewed.json_at(field) == order.json_at(field)
    }
  })
}

test "a preview that gets no print is still shown, but only to an exhibitor" {
  with_server(() => {
    _ = signed_in("director").add_roll("rag", 610, 30_000)
    list = list_of([(200, 200)], "rag")
    previewed = exhibitor("awa", 100).client.post("/previews", list)
    expect previewed.status() == 200 and previewed.int_at("charge_mm") == 0
    expect previewed.json_at("rows") == "[]"
    expect column(previewed, "left_out", "reason") == ["over_allowance"]

    refused = sign_up("modibo").client.post("/previews", list)
    expect refused.status() == 403 and refused.text_at("error") == "no_allowance"
  })
}

fn list_titled(title: Str) -> Text {
  print = json.object().put("title", title).put("paper", "rag")
  "\{\"prints\":[{print.put("width_mm", 100).put("height_mm", 100).finish()}]}"
}

test "a title may have 200 bytes" {
  with_server(() => {
    _ = signed_in("director").add_roll("rag", 610, 30_000)
    (awa, title) = (exhibitor("awa", 1_000), "é".repeat(100))
    expect awa.client.post("/orders", list_titled("{title}a")).status() == 400
    expect awa.left_mm() == 1_000

    order = awa.client.post("/orders", list_titled(title))
    expect order.status() == 201 and order.text_at("rows.0.prints.0.title") == title
  })
}

test "orders are listed for their photographer and for staff, and nobody else" {
  with_server(() => {
    director = signed_in("director")
    _ = director.add_roll("matte", 610, 5_000)
    (awa, seydou) = (exhibitor("awa", 500), exhibitor("seydou", 500))
    (order, _) = (awa.order([(100, 100)]), seydou.order([(100, 100)]))
    for reader in [awa, director] {
      expect reader.client.get("/exhibitors/{awa.id}/orders").json_at("items") == "[{order.body}]"
    }

    expect seydou.client.get("/exhibitors/{awa.id}/orders").status() == 404
    expect seydou.client.get("/orders/{order.text_at("id")}").status() == 404
  })
}

test "each page of a photographer's list has only their orders, even with another's cursor" {
  with_server(() => {
    _ = signed_in("director").add_roll("matte", 610, 5_000)
    (awa, seydou) = (exhibitor("awa", 500), exhibitor("seydou", 500))
    placed = [awa, seydou, awa, seydou].map(person => person.order([(100, 100)]))
    path = "/exhibitors/{awa.id}/orders?limit=1"

    first = awa.client.get(path)
    second = awa.client.get("{path}&from={first.text_at("next")}")
    expect first.json_at("items") == "[{placed[0].body}]"
    expect second.json_at("items") == "[{placed[2].body}]" and second.json_at("next") == "null"

    others = seydou.client.get("/exhibitors/{seydou.id}/orders?limit=1").text_at("next")
    expect awa.client.get("{path}&from={others}").body == first.body
  })
}

// How much of each roll is left is public, so the two orders take the same length of it.
test "nobody but its photographer and staff can tell what an order has" {
  set_time_limit(2m)
  two_worlds.run(with_server, worlds => {
    _ = signed_in("director").add_roll("matte", 610, 5_000)
    (awa, seydou) = (exhibitor("awa", 500), exhibitor("seydou", 1_000))
    _ = worlds.secretly_either(
      owner: awa.client,
      outsiders: [seydou.client, anonymous()],
      () => awa.order([(600, 400)]),
      () => awa.order([(300, 400), (310, 400), (600, 600)]),
    )

    _ = seydou.client.post("/previews", list_of([(100, 100)]))
    _ = seydou.order([(100, 100)])
  })
}

test "an order that can't be accepted costs nothing" {
  with_server(() => {
    _ = signed_in("director").add_roll("matte", 610, 5_000)
    awa = exhibitor("awa", 100)
    refused = awa.order([(200, 200)])
    expect refused.status() == 409 and refused.text_at("left_out.0.reason") == "over_allowance"
    expect awa.order([]).status() == 400 and awa.order([(0, 10)]).status() == 400
    expect awa.order(List.filled(201, (1, 1))).status() == 400
    expect awa.left_mm() == 100
    expect sign_up("visitor").order([(10, 10)]).text_at("error") == "no_allowance"
  })
}

test "orders at the same time share neither an allowance nor a stretch of roll" {
  with_server(() => {
    _ = signed_in("director").add_roll("matte", 610, 5_000)
    people = [exhibitor("awa", 1_000), exhibitor("seydou", 1_000)]
    replies = simulate(only: [], () => tasks.map_index(4, i => people[i % 2].order([(600, 600)])))
    placed = replies.filter(reply => reply.status() == 201)
    expect placed.map(order => order.int_at("rows.0.start_mm")).sorted() == [0, 600]
    expect people.all(person => person.left_mm() == 400)
  })
}

test "whatever fails, an acknowledged order is kept and a retry isn't charged again" {
  with_server(() => {
    _ = signed_in("director").add_roll("matte", 610, 5_000)
    awa = exhibitor("awa", 5_000)
    clients = [0, 1].map(i => awa.client.with_header("idempotency-key", "key-{i}"))
    body = list_of([(600, 600), (500, 400)])
    replies = simulate(() => tasks.map_index(2, i => clients[i].post("/orders", body)))

    for i, reply in replies {
      retry = clients[i].post("/orders", body)
      expect retry.status() == 201
      expect awa.client.get("/orders/{retry.text_at("id")}").body == retry.body
      if reply.end is :status(201) { expect retry.body == reply.body }
    }

    expect awa.left_mm() == 3_000 and awa.client.get("/rolls").int_at("items.0.left_mm") == 3_000
  })
}
