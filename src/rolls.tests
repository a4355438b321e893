import server/scenarios
import ./scenes { exhibitor, hire, list_of, signed_in, sign_up, with_server }

with scenarios

test "a curator adds a roll, and a photographer can't" {
  with_server(() => {
    added = signed_in("director").add_roll(" Matte", 610, 30_000)
    expect added.status() == 201 and added.text_at("paper") == "matte"

    awa = sign_up("awa")
    expect awa.add_roll("matte", 610, 30_000).status() == 403
    listed = added.body.replace(`,"reprints":[]`, "")
    expect awa.client.get("/rolls").json_at("items") == "[{listed}]"
  })
}

test "a roll needs a paper type, a width and a length" {
  with_server(() => {
    director = signed_in("director")
    expect director.add_roll(" ", 610, 30_000).status() == 400
    expect director.add_roll("matte", 0, 30_000).status() == 400
    expect director.add_roll("matte", 610, -1).status() == 400
  })
}

test "the festival can have 1,000 rolls" {
  set_time_limit(120s)
  with_server(() => {
    curator = hire("kadi", "curator")
    for _ in 0..1_000 { expect curator.add_roll("rag", 610, 10).status() == 201 }
    refused = curator.add_roll("rag", 610, 10)
    expect refused.status() == 409 and refused.text_at("error") == "too_many_rolls"
    expect curator.reserve_mm() == 10_000
  })
}

test "a paper whose name grows when it's listed can be ordered and restocked by that name" {
  with_server(() => {
    director = signed_in("director")
    expect director.add_roll("İ".repeat(40), 610, 1_000).status() == 201
    awa = exhibitor("awa", 1_000)
    listed = awa.client.get("/rolls").text_at("items.0.paper")

    expect awa.client.post("/previews", list_of([(300, 400)], listed)).int_at("charge_mm") == 300
    expect awa.order([(300, 400)], listed).int_at("charge_mm") == 300
    expect director.add_roll(listed, 610, 1_000).status() == 201
    expect awa.client.get("/rolls").text_at("items.1.paper") == listed
    expect director.add_roll("a".repeat(81), 610, 1_000).status() == 400
  })
}

test "the printer gets a roll's rows in the order that they're cut" {
  with_server(() => {
    roll = signed_in("director").add_roll("matte", 610, 5_000).text_at("id")
    (awa, seydou) = (exhibitor("awa", 1_500), exhibitor("seydou", 1_000))
    for person in [awa, seydou, awa] { _ = person.order([(600, 500)]) }

    rows = hire("moussa", "printer").client.get("/rolls/{roll}/rows")
    expect [0, 1, 2].map(i => rows.int_at("items.{i}.start_mm")) == [0, 500, 1_000]
    expect awa.client.get("/rolls/{roll}/rows").status() == 403
  })
}

test "a roll that turns out short costs the reserve, and takes no rows past its new end" {
  with_server(() => {
    director = signed_in("director")
    roll = director.add_roll("matte", 610, 1_500).text_at("id")
    awa = exhibitor("awa", 1_000)
    row = awa.order([(600, 400)]).text_at("rows.0.id")
    expect awa.correct_length(roll, 9_000).status() == 403
    expect director.correct_length(roll, 399).text_at("error") == "already_used"

    expect director.correct_length(roll, 850).int_at("left_mm") == 450
    expect director.reserve_mm() == -150 and awa.left_mm() == 600
    expect awa.order([(600, 451)]).text_at("left_out.0.reason") == "out_of_paper"

    // Nothing more is spent from a reserve that's short.
    expect director.grant(awa, 1).text_at("error") == "reserve_too_short"
    spoiled = director.client.post("/rows/{row}/spoil", `{"cause":"shop"}`)
    expect spoiled.text_at("row.status") == "awaiting_reprint"
    expect director.grant(awa, -100).status() == 201 and director.reserve_mm() == -50
  })
}
