import tasks
import server/scenarios { kill, power_loss, start }
import ./scenes { Queued, column, exhibitor, hire, open_queue, with_server }

with scenarios

fn Queued.expect_untouched(self) {
  @expect_queue([(@a, 0), (@b, 500), (@c, 900)], printed_mm: 0, used_mm: 1_450)
  expect @awa.left_mm() == 600 and not @awa.client.get("/orders/{@awas}").contains("cancelled")
}

test "cancelling gives back the allowance and the paper, once" {
  restarts = each(false, true)
  with_server(() => {
    shop = open_queue()
    repeater = shop.awa.with_key("a typo")
    cancelled = repeater.cancel(shop.awas)
    if restarts {
      kill()
      start([])
    }

    expect cancelled.status() == 200 and cancelled.int_at("charge_mm") == 0
    expect cancelled.json_at("rows") == "[]"
    expect column(cancelled, "left_out", "rank") == ["1", "2"]
    expect column(cancelled, "left_out", "reason") == ["cancelled", "cancelled"]
    expect cancelled.text_at("cancelled.recorded_by") == shop.awa.id
    expect cancelled.text_at("cancelled.at").starts_with("2027-03-01T")

    expect shop.printer.print(shop.a).status() == 404
    expect shop.printer.spoil(shop.a, "shop").status() == 404
    expect shop.printer.ask_for(shop.a).status() == 404
    expect repeater.cancel(shop.awas).body == cancelled.body
    again = shop.awa.cancel(shop.awas)
    expect again.status() == 409 and again.text_at("error") == "nothing_to_cancel"

    expect shop.awa.left_mm() == 1_500 and shop.printer.reserve_mm() == 500
    shop.expect_queue([(shop.c, 0)], printed_mm: 0, used_mm: 550)
    expect column(shop.cutting_list(), "items", "id") == [shop.c]
    expect shop.awa.client.get("/orders/{shop.awas}").body == cancelled.body
    expect shop.awa.client.get("/exhibitors/{shop.awa.id}/orders").json_at("items")
      == "[{cancelled.body}]"
  })
}

test "a printed row stays and is charged, and only the start of a later row changes" {
  with_server(() => {
    shop = open_queue()
    modibos = shop.modibo.client.get("/orders/{shop.modibos}").body
    _ = shop.printer.print(shop.a)

    cancelled = shop.awa.cancel(shop.awas)
    expect cancelled.int_at("charge_mm") == 500 and column(cancelled, "rows", "id") == [shop.a]
    expect cancelled.json_at("left_out") == `[{"rank":2,"title":"","reason":"cancelled"}]`
    expect shop.awa.left_mm() == 1_000 and shop.modibo.left_mm() == 450
    shop.expect_queue([(shop.c, 500)], printed_mm: 500, used_mm: 1_050)
    expect shop.modibo.client.get("/orders/{shop.modibos}").body
      == modibos.replace(`"start_mm":900`, `"start_mm":500`)
  })
}

test "an order that's all printed has nothing to cancel" {
  with_server(() => {
    shop = open_queue()
    _ = shop.printer.print(shop.c)
    expect shop.awa.cancel(shop.awas).text_at("error") == "nothing_to_cancel"
    expect shop.awa.left_mm() == 600
    expect not shop.awa.client.get("/orders/{shop.awas}").contains("cancelled")
  })
}

test "a reprint isn't withdrawn, and closes up like any other row" {
  with_server(() => {
    shop = open_queue()
    reprint = shop.printer.spoil(shop.a, "shop").text_at("reprints.0.id")
    queue = [(shop.b, 500), (shop.c, 900), (reprint, 1_450)]
    shop.expect_queue(queue, printed_mm: 500, used_mm: 1_950)
    expect shop.printer.reserve_mm() == 0

    cancelled = shop.awa.cancel(shop.awas)
    expect cancelled.int_at("charge_mm") == 500 and column(cancelled, "rows", "id") == [shop.a]
    expect column(cancelled, "reprints", "id") == [reprint]
    expect shop.awa.cancel(shop.awas).text_at("error") == "nothing_to_cancel"
    shop.expect_queue([(shop.c, 500), (reprint, 1_050)], printed_mm: 500, used_mm: 1_550)
    expect shop.printer.reserve_mm() == 0
  })
}

test "a row that the photographer spoiled isn't refunded, and nor are those before it" {
  with_server(() => {
    shop = open_queue()
    _ = shop.printer.spoil(shop.b, "photographer")
    expect shop.awa.cancel(shop.awas).text_at("error") == "nothing_to_cancel"
    expect shop.modibo.cancel(shop.modibos).status() == 200 and shop.modibo.left_mm() == 1_000
    shop.expect_queue([], printed_mm: 900, used_mm: 900)
  })
}

test "only its owner or a curator cancels an order, and the owner gets the refund" {
  with_server(() => {
    shop = open_queue()
    (others, missing) = (shop.modibo.cancel(shop.awas), shop.modibo.cancel("nothing"))
    expect others.status() == 404 and others.body == missing.body
    expect shop.printer.cancel(shop.awas).status() == 403
    expect shop.printer.cancel("nothing").status() == 404
    shop.expect_untouched()

    curator = hire("kadi", "curator")
    expect curator.cancel(shop.awas).text_at("cancelled.recorded_by") == curator.id
    expect shop.awa.left_mm() == 1_500

    // The refusals don't tell whether there's anything to cancel.
    expect shop.modibo.cancel(shop.awas).body == missing.body
    expect shop.printer.cancel(shop.awas).status() == 403
  })
}

test "a printer who exhibits can cancel their own order" {
  with_server(() => {
    shop = open_queue()
    _ = shop.director.grant(shop.printer, 100)
    own = shop.printer.order([(600, 100)], "rag").text_at("id")
    expect shop.printer.cancel(own).status() == 200 and shop.printer.left_mm() == 100
    shop.expect_untouched()
  })
}

test "a dismissed curator's retry doesn't show them the order" {
  with_server(() => {
    (shop, curator) = (open_queue(), hire("kadi", "curator").with_key("a typo"))
    expect curator.cancel(shop.awas).status() == 200
    _ = shop.director.set_role(curator, "photographer")
    expect not curator.cancel(shop.awas).contains(shop.awa.id)
  })
}

test "cancelling covers every roll, and keeps what was left out, in rank order" {
  with_server(() => {
    shop = open_queue()
    _ = shop.director.add_roll("matte", 610, 1_000)
    seydou = exhibitor("seydou", 700)
    order = seydou.client.post(
      "/orders",
      `
        {"prints":[
        {"paper":"matte","width_mm":600,"height_mm":100},
        {"paper":"rag","width_mm":600,"height_mm":300},
        {"paper":"rag","width_mm":600,"height_mm":500},
        {"paper":"matte","width_mm":600,"height_mm":200},
        {"paper":"silk","width_mm":600,"height_mm":100}]}
        `,
    )
    behind = shop.awa.order([(600, 50)], "matte").text_at("id")

    cancelled = seydou.cancel(order.text_at("id"))
    expect column(cancelled, "left_out", "rank") == ["1", "2", "3", "4", "5"]
    expect column(cancelled, "left_out", "reason")
      == ["cancelled", "cancelled", "over_allowance", "cancelled", "unknown_paper"]
    expect cancelled.json_at("rows") == "[]" and seydou.left_mm() == 700
    expect column(seydou.client.get("/rolls"), "items", "used_mm") == ["1450", "50"]
    expect shop.awa.client.get("/orders/{behind}").int_at("rows.0.start_mm") == 0
  })
}

test "a refund is made even if the reserve is below zero, and leaves the reserve alone" {
  with_server(() => {
    shop = open_queue()
    _ = shop.director.correct_length(shop.rag, 1_450)
    expect shop.awa.cancel(shop.awas).status() == 200
    expect shop.awa.left_mm() == 1_500 and shop.printer.reserve_mm() == -1_050

    // The paper can be ordered again.
    expect shop.awa.order([(600, 900)], "rag").int_at("rows.0.start_mm") == 550
  })
}

test "the queue's next page misses nothing if rows close up meanwhile" {
  with_server(() => {
    shop = open_queue()
    path = "/rolls/{shop.rag}/queue?limit={each(1, 2)}"
    next = shop.printer.client.get(path).text_at("next")
    _ = shop.awa.cancel(shop.awas)
    expect column(shop.printer.client.get("{path}&from={next}"), "items", "id") == [shop.c]
  })
}

// The rag is used up, the reserve is 500, and the shop is blamed for `a`, which waits.
fn open_queue_with_a_waiting() -> Queued {
  shop = open_queue()
  _ = shop.director.add_roll("matte", 610, 1_550)
  _ = shop.director.correct_length(shop.rag, 1_450)
  expect shop.printer.spoil(shop.a, "shop").text_at("row.status") == "awaiting_reprint"
  shop
}

test "a waiting reprint has first call on the paper, and only its owner is shown it" {
  with_server(() => {
    shop = open_queue_with_a_waiting()
    cancelled = shop.modibo.cancel(shop.modibos)
    expect cancelled.int_at("charge_mm") == 0 and shop.modibo.left_mm() == 1_000
    expect cancelled.json_at("rows") == "[]" and cancelled.json_at("reprints") == "[]"
    expect not cancelled.contains(shop.a) and not cancelled.contains(shop.awas)

    awas = shop.awa.client.get("/orders/{shop.awas}")
    expect column(awas, "reprints", "reprint_of") == [shop.a]
    expect awas.int_at("charge_mm") == 900 and shop.awa.left_mm() == 600
    queue = [(shop.b, 500), (awas.text_at("reprints.0.id"), 900)]
    shop.expect_queue(queue, printed_mm: 500, used_mm: 1_400)
    expect shop.printer.waiting().is_empty() and shop.printer.reserve_mm() == 0
  })
}

test "a row that waits is still owed its reprint once its order is cancelled" {
  with_server(() => {
    shop = open_queue_with_a_waiting()
    expect shop.awa.cancel(shop.awas).text_at("rows.0.status") == "awaiting_reprint"
    expect shop.printer.waiting() == [shop.a]

    reprint = shop.director.correct_length(shop.rag, 1_550).text_at("reprints.0.id")
    expect column(shop.awa.client.get("/orders/{shop.awas}"), "reprints", "id") == [reprint]
    expect shop.awa.left_mm() == 1_000 and shop.printer.reserve_mm() == 100
  })
}

test "my own reprint is made behind the rows that close up, and is in my reply" {
  with_server(() => {
    shop = open_queue_with_a_waiting()
    _ = shop.director.correct_length(shop.rag, 1_550)
    cancelled = shop.awa.cancel(shop.awas)
    queue = [(shop.c, 500), (cancelled.text_at("reprints.0.id"), 1_050)]
    shop.expect_queue(queue, printed_mm: 500, used_mm: 1_550)
    expect shop.awa.client.get("/orders/{shop.awas}").body == cancelled.body
    expect shop.awa.left_mm() == 1_000 and shop.printer.reserve_mm() == 100
  })
}

test "a refund doesn't pay for a reprint that the reserve can't cover" {
  with_server(() => {
    shop = open_queue_with_a_waiting()
    _ = shop.director.grant(shop.awa, 1)
    expect shop.modibo.cancel(shop.modibos).status() == 200 and shop.modibo.left_mm() == 1_000
    expect shop.printer.waiting() == [shop.a] and shop.printer.reserve_mm() == 499
  })
}

test "a row that's printed and cancelled at the same moment is one or the other" {
  with_server(() => {
    shop = open_queue()
    (cancelled, printed) = simulate(
      only: [],
      () => tasks.all(() => shop.awa.cancel(shop.awas), () => shop.printer.print(shop.c)),
    )

    if cancelled.status() == 200 {
      expect column(printed, "rows", "id") == [shop.c] and printed.int_at("rows.0.start_mm") == 0
      expect shop.awa.left_mm() == 1_500
      shop.expect_queue([], printed_mm: 550, used_mm: 550)
    } else {
      expect cancelled.text_at("error") == "nothing_to_cancel" and shop.awa.left_mm() == 600
      expect column(printed, "rows", "id") == [shop.a, shop.b, shop.c]
      shop.expect_queue([], printed_mm: 1_450, used_mm: 1_450)
    }

    expect shop.cutting_list().json_at("items") == printed.json_at("rows")
  })
}

test "cancels at the same time refund each order once, and no order comes before a reprint" {
  with_server(() => {
    shop = open_queue_with_a_waiting()
    statuses = simulate(only: [], () => tasks.map_index(4, at => match at {
      0 => shop.modibo.cancel(shop.modibos).status()
      1 => shop.director.cancel(shop.modibos).status()
      2 => shop.awa.cancel(shop.awas).status()
      else => shop.awa.order([(600, 451)], "rag").status()
    }))

    expect statuses[..2].sorted() == [200, 409] and statuses[2..] == [200, 409]
    expect shop.awa.left_mm() == 1_000 and shop.modibo.left_mm() == 1_000
    reprint = shop.awa.client.get("/orders/{shop.awas}").text_at("reprints.0.id")
    shop.expect_queue([(reprint, 500)], printed_mm: 500, used_mm: 1_000)
  })
}

test "whatever fails, a refund and its reprints are saved together, and a retry makes them once" {
  with_server(() => {
    shop = open_queue_with_a_waiting()
    _ = shop.director.correct_length(shop.rag, 1_550)
    awa = shop.awa.with_key("a typo")
    first = simulate(() => awa.cancel(shop.awas))
    power_loss()
    start([])

    if shop.awa.left_mm() == 600 {
      expect first.end is not :status(200) and shop.printer.waiting() == [shop.a]
      shop.expect_queue([(shop.b, 500), (shop.c, 900)], printed_mm: 500, used_mm: 1_450)
    } else {
      expect shop.printer.waiting().is_empty()
    }

    retry = awa.cancel(shop.awas)
    if first.end is :status(200) { expect retry.body == first.body }
    queue = [(shop.c, 500), (retry.text_at("reprints.0.id"), 1_050)]
    shop.expect_queue(queue, printed_mm: 500, used_mm: 1_550)
    expect shop.awa.left_mm() == 1_000 and shop.printer.reserve_mm() == 100
  })
}
