import server/scenarios { kill, power_loss, start }
import ./scenes { column, exhibitor, open_queue, signed_in, with_server }

with scenarios

test "new rows wait in the queue, and nothing is printed" {
  with_server(() => {
    shop = open_queue()
    shop.expect_queue([(shop.a, 0), (shop.b, 500), (shop.c, 900)], printed_mm: 0, used_mm: 1_450)
    expect column(shop.awa.client.get("/orders/{shop.awas}"), "rows", "is_printed")
      == ["false", "false"]
  })
}

test "a printed row leaves the queue, and stays on the cutting list" {
  with_server(() => {
    shop = open_queue()
    printed = shop.printer.print(shop.a)
    expect printed.status() == 200 and column(printed, "rows", "id") == [shop.a]

    kill()
    start([])
    shop.expect_queue([(shop.b, 500), (shop.c, 900)], printed_mm: 500, used_mm: 1_450)
    expect column(shop.cutting_list(), "items", "is_printed") == ["true", "false", "false"]
    expect shop.awa.client.get("/orders/{shop.awas}").json_at("rows.0") == printed.json_at("rows.0")
    expect shop.director.correct_length(shop.rag, 3_001).int_at("printed_mm") == 500
  })
}

test "printing a row marks every earlier one, and a retry gets the first reply" {
  with_server(() => {
    shop = open_queue()
    repeater = shop.printer.with_key("to the machine")
    printed = repeater.print(shop.c)
    expect column(printed, "rows", "id") == [shop.a, shop.b, shop.c]
    expect column(printed, "rows", "is_printed") == ["true", "true", "true"]
    shop.expect_queue([], printed_mm: 1_450, used_mm: 1_450)

    later = shop.awa.order([(600, 300)], "rag").text_at("rows.0.id")
    nothing = shop.printer.print(shop.b)
    expect nothing.status() == 200 and nothing.body == `{"rows":[]}`
    expect repeater.print(shop.c).body == printed.body
    shop.expect_queue([(later, 1_450)], printed_mm: 1_450, used_mm: 1_750)
  })
}

test "printing on one roll marks nothing on another" {
  with_server(() => {
    shop = open_queue()
    expect shop.director.add_roll("matte", 610, 1_000).int_at("printed_mm") == 0
    matte = shop.awa.order([(600, 300)], "matte").text_at("rows.0.id")
    expect column(shop.director.print(matte), "rows", "id") == [matte]
    shop.expect_queue([(shop.a, 0), (shop.b, 500), (shop.c, 900)], printed_mm: 0, used_mm: 1_450)
  })
}

test "the queue comes in pages, which miss nothing if rows are printed meanwhile" {
  with_server(() => {
    shop = open_queue()
    path = "/rolls/{shop.rag}/queue?limit=2"
    first = shop.printer.client.get(path)
    expect column(first, "items", "id") == [shop.a, shop.b]

    _ = shop.printer.print(shop.b)
    rest = shop.printer.client.get("{path}&from={first.text_at("next")}")
    expect column(rest, "items", "id") == [shop.c] and rest.json_at("next") == "null"
  })
}

test "a page of the queue has fifty rows, unless it's given a limit of 1 to 200" {
  with_server(() => {
    director = signed_in("director")
    path = "/rolls/{director.add_roll("rag", 610, 30_000).text_at("id")}/queue"
    order = exhibitor("awa", 20_000).order(List.filled(51, (600, 350)), "rag")
    expect order.int_at("charge_mm") == 17_850

    first = director.client.get(path)
    rest = director.client.get("{path}?from={first.text_at("next")}")
    expect first.int_at("items.size") == 50
    expect column(rest, "items", "start_mm") == ["17500"] and rest.json_at("next") == "null"
    for limit in [0, 201] {
      expect director.client.get("{path}?limit={limit}").status() == 400
    }
  })
}

test "a spoiled row is printed, as are those before it, and its reprint joins the queue" {
  with_server(() => {
    shop = open_queue()
    cause = each("shop", "photographer")
    spoiled = shop.printer.spoil(shop.b, cause)
    expect spoiled.json_at("row.is_printed") == "true"
    expect column(shop.cutting_list(), "items", "is_printed")[..3] == ["true", "true", "false"]

    if cause == "shop" {
      expect spoiled.json_at("reprints.0.is_printed") == "false"
      queue = [(shop.c, 900), (spoiled.text_at("reprints.0.id"), 1_450)]
      shop.expect_queue(queue, printed_mm: 900, used_mm: 1_850)
    } else {
      shop.expect_queue([(shop.c, 900)], printed_mm: 900, used_mm: 1_450)
    }
  })
}

test "a refused request marks nothing" {
  with_server(() => {
    shop = open_queue()
    expect shop.awa.print(shop.a).status() == 403
    expect shop.awa.client.get("/rolls/{shop.rag}/queue").status() == 403
    expect shop.awa.spoil(shop.a, "shop").status() == 403
    expect shop.printer.spoil(shop.a, "weather").status() == 400
    expect shop.printer.ask_for(shop.a).text_at("error") == "not_awaiting_reprint"
    expect shop.printer.print("nothing").status() == 404
    expect shop.printer.client.get("/rolls/nothing/queue").status() == 404
    shop.expect_queue([(shop.a, 0), (shop.b, 500), (shop.c, 900)], printed_mm: 0, used_mm: 1_450)
  })
}

test "whatever fails, rows are marked together, and a retry lists them" {
  with_server(() => {
    shop = open_queue()
    printer = shop.printer.with_key("to the machine")
    first = simulate(() => printer.print(shop.b))
    power_loss()
    start([])

    marked = column(shop.cutting_list(), "items", "is_printed").count(it => it == "true")
    expect marked == 2 or (marked == 0 and first.end is not :status(200))
    expect column(printer.print(shop.b), "rows", "id") == [shop.a, shop.b]
    shop.expect_queue([(shop.c, 900)], printed_mm: 900, used_mm: 1_450)
  })
}
