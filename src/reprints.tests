import tasks
import server/scenarios { Reply }
import ./scenes { Person, exhibitor, hire, sign_up, signed_in, with_server }

with scenarios

// Awa has a share of 1,000 mm, and has ordered one row of two prints, which is 400 mm long.
data OneRow { director: Person, printer: Person, awa: Person, order: Text, row: Text }

fn open_with_one_row(roll_mm: Int) -> OneRow {
  (director, printer) = (signed_in("director"), hire("moussa", "printer"))
  _ = director.add_roll("matte", 800, roll_mm)
  awa = exhibitor("awa", 1_000)
  order = awa.order([(400, 400), (400, 400)])
  OneRow { director, printer, awa, order: order.text_at("id"), row: order.text_at("rows.0.id") }
}

fn OneRow.retry(self) -> Reply { @printer.ask_for(@row) }

test "the reserve pays for a row that the shop spoils, and for its reprint's reprint" {
  with_server(() => {
    OneRow { printer, awa, order, row, .. } = open_with_one_row(2_000)
    first = printer.spoil(row, "shop")
    expect first.text_at("row.status") == "reprinted"
      and first.text_at("row.spoil.note") == "banding"
    expect first.json_at("reprints.0.prints") == first.json_at("row.prints")
    expect first.text_at("reprints.0.reprint_of") == row
      and first.int_at("reprints.0.start_mm") == 400
    expect printer.reserve_mm() == 600 and awa.left_mm() == 600

    _ = printer.spoil(first.text_at("reprints.0.id"), "shop")
    expect printer.reserve_mm() == 200 and awa.left_mm() == 600

    seen = awa.client.get("/orders/{order}")
    expect seen.int_at("charge_mm") == 400 and seen.int_at("rows.size") == 1
    expect seen.int_at("reprints.size") == 2
  })
}

test "a row that the photographer spoiled isn't reprinted, unless the shop takes the blame" {
  with_server(() => {
    shop = open_with_one_row(2_000)
    OneRow { printer, awa, row, .. } = shop
    expect printer.spoil(row, "photographer").text_at("row.status") == "spoiled_by_photographer"
    expect shop.retry().text_at("error") == "not_awaiting_reprint"
    expect printer.reserve_mm() == 1_000 and awa.left_mm() == 600

    expect printer.spoil(row, "shop").int_at("reprints.size") == 1
    expect printer.spoil(row, "photographer").text_at("error") == "already_spoiled"
    expect printer.reserve_mm() == 600 and awa.left_mm() == 600
  })
}

test "a reprint waits for the reserve, even though the roll and the allowance could cover it" {
  with_server(() => {
    shop = open_with_one_row(1_399)
    OneRow { director, printer, awa, row, .. } = shop
    expect printer.spoil(row, "shop").text_at("row.status") == "awaiting_reprint"
    expect printer.client.get("/awaiting-reprint").text_at("items.0.id") == row
    expect shop.retry().text_at("error") == "no_paper"

    expect director.add_roll("gloss", 610, 1).text_at("reprints.0.reprint_of") == row
    expect shop.retry().text_at("error") == "not_awaiting_reprint"
    expect printer.client.get("/awaiting-reprint").int_at("items.size") == 0
    expect printer.reserve_mm() == 0 and awa.left_mm() == 600
  })
}

test "a reprint waits for its own paper, and is laid out again on a narrower roll" {
  with_server(() => {
    _ = signed_in("director").add_roll("gloss", 800, 5_000)
    shop = open_with_one_row(400)
    expect shop.printer.spoil(shop.row, "shop").text_at("row.status") == "awaiting_reprint"

    expect shop.director.add_roll("matte", 610, 400).int_at("reprints.size") == 0
    expect shop.retry().text_at("error") == "no_paper"

    expect shop.director.add_roll("matte", 432, 400).int_at("reprints.size") == 2
    expect shop.printer.reserve_mm() == 4_400 and shop.awa.left_mm() == 600
  })
}

test "the printer gets a waiting reprint by asking, once there's room for it" {
  with_server(() => {
    (director, printer, awa) = (signed_in("director"), hire("moussa", "printer"), sign_up("awa"))
    row = director.spoil_awkward_row(awa, "matte")
    expect printer.ask_for(row.id).text_at("error") == "no_paper"

    _ = director.correct_length(row.stub, 0)
    made = printer.ask_for(row.id)
    expect made.text_at("row.status") == "reprinted"
    expect made.text_at("reprints.0.reprint_of") == row.id
    expect printer.ask_for(row.id).text_at("error") == "not_awaiting_reprint"
  })
}

test "a photographer can't get a free reprint by reporting their own row" {
  with_server(() => {
    OneRow { printer, awa, row, .. } = open_with_one_row(2_000)
    expect awa.spoil(row, "shop").status() == 403
    expect printer.spoil("nothing", "shop").status() == 404
  })
}

test "whatever fails, a row that's reported twice at once is reprinted once" {
  with_server(() => {
    OneRow { printer, awa, order, row, .. } = open_with_one_row(3_000)
    replies = simulate(() => tasks.map_index(2, _ => printer.spoil(row, "shop")))
    last = printer.spoil(row, "shop")
    expect (replies + [last]).count(reply => reply.end is :status(200)) <= 1
    expect awa.client.get("/orders/{order}").int_at("reprints.size") == 1
    expect printer.reserve_mm() == 1_600 and awa.left_mm() == 600
  })
}
