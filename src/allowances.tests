import tasks
import server/scenarios
import ./scenes { column, exhibitor, hire, sign_up, signed_in, with_server }

with scenarios

test "a share and extra length move from the reserve to the exhibitor" {
  with_server(() => {
    (director, awa) = (signed_in("director"), sign_up("awa"))
    _ = director.add_roll("matte", 610, 10_000)
    expect awa.client.get("/exhibitors/{awa.id}").status() == 404

    expect director.grant(awa, 3_000).int_at("left_mm") == 3_000
    expect director.grant(awa, 500).int_at("left_mm") == 3_500
    expect awa.left_mm() == 3_500 and director.reserve_mm() == 6_500
    expect director.client.get("/exhibitors").text_at("items.0.name") == "awa"

    grants = awa.client.get("/exhibitors/{awa.id}/grants")
    expect grants.int_at("items.0.length_mm") == 3_000 and grants.int_at("items.1.length_mm") == 500
    expect grants.text_at("items.1.curator") == director.id
  })
}

test "each exhibitor's list has their own grants, and none that was refused" {
  with_server(() => {
    (director, awa, seydou) = (signed_in("director"), sign_up("awa"), sign_up("seydou"))
    _ = director.add_roll("matte", 610, 1_000)
    for length_mm in [600, 900, -100, -900] {
      for person in [awa, seydou] { _ = director.grant(person, length_mm) }
    }

    listed = awa.client.get("/exhibitors/{awa.id}/grants?limit=1")
    rest = awa.client.get("/exhibitors/{awa.id}/grants?from={listed.text_at("next")}")
    expect listed.int_at("items.0.length_mm") == 600 and rest.int_at("items.0.length_mm") == -100
    expect rest.int_at("items.size") == 1
    expect awa.client.get("/exhibitors/{awa.id}").int_at("granted_mm") == 500
    expect seydou.client.get("/exhibitors/{seydou.id}/grants").int_at("items.size") == 0
  })
}

test "a curator can't grant paper that isn't there, or take back more than is left" {
  with_server(() => {
    (director, awa) = (signed_in("director"), sign_up("awa"))
    _ = director.add_roll("matte", 610, 1_000)
    expect director.grant(awa, 1_001).text_at("error") == "reserve_too_short"
    expect director.grant(awa, 0).status() == 400
    expect director.grant(awa, 1_000).status() == 201
    expect director.grant(awa, -1_001).text_at("error") == "already_spent"
    expect director.grant(awa, -1_000).int_at("left_mm") == 0 and director.reserve_mm() == 1_000
    expect director.client.post("/exhibitors/nobody/grants", `{"length_mm":1}`).status() == 404
  })
}

test "a grant's note may have 1,000 bytes" {
  with_server(() => {
    director = signed_in("director")
    _ = director.add_roll("rag", 610, 30_000)
    (awa, longest) = (exhibitor("awa", 1_000), "é".repeat(500))
    for (note, status) in [("{longest}a", 400), (longest, 201)] {
      grant = json.object().put("length_mm", 1).put("note", note).finish()
      expect director.client.post("/exhibitors/{awa.id}/grants", grant).status() == status
    }

    expect column(awa.client.get("/exhibitors/{awa.id}/grants"), "items", "note") == ["", longest]
  })
}

test "only curators grant, and only staff see someone else's allowance" {
  with_server(() => {
    (director, printer) = (signed_in("director"), hire("moussa", "printer"))
    (awa, seydou) = (sign_up("awa"), sign_up("seydou"))
    _ = director.add_roll("matte", 610, 1_000)
    _ = director.grant(awa, 100)
    expect awa.grant(awa, 1).status() == 403 and printer.grant(awa, 1).status() == 403
    expect seydou.client.get("/exhibitors/{awa.id}").status() == 404
    expect seydou.client.get("/exhibitors/{awa.id}/grants").status() == 404
    expect printer.client.get("/exhibitors/{awa.id}").status() == 200
  })
}

test "grants at the same time don't promise the same paper twice" {
  with_server(() => {
    (director, awa) = (signed_in("director"), sign_up("awa"))
    _ = director.add_roll("matte", 610, 1_000)
    statuses = simulate(only: [], () => tasks.map_index(3, _ => director.grant(awa, 400).status()))
    expect statuses.sorted() == [201, 201, 409]
    expect awa.left_mm() == 800 and director.reserve_mm() == 200
  })
}
