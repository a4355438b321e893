// Waiting reprints have first call on new paper.
import server/scenarios { Reply, kill, start }
import ./scenes { Person, exhibitor, signed_in, with_server }

with scenarios

// The shop has spoiled two of Awa's rows, `a` of 500 mm and `b` of 400. There's no rag left for
// them, and the reserve is 0. Modibo hasn't spent any of his 1,000 mm.
data Shop {
  director: Person,
  awa: Person,
  modibo: Person,
  rag: Text,
  matte: Text,
  a: Text,
  b: Text,
}

fn open_shop() -> Shop {
  director = signed_in("director")
  rag = director.add_roll("rag", 610, 900).text_at("id")
  matte = director.add_roll("matte", 610, 1_000).text_at("id")
  (awa, modibo) = (exhibitor("awa", 900), exhibitor("modibo", 1_000))
  a = awa.order([(600, 500)], "rag").text_at("rows.0.id")
  b = awa.order([(600, 400)], "rag").text_at("rows.0.id")
  for row in [b, a] { _ = director.spoil(row, "shop") }
  Shop { director, awa, modibo, rag, matte, a, b }
}

// One field of each item in a reply's list.
fn column(reply: Reply, list: Str, field: Str) -> List<Text> {
  List.filled_by(reply.int_at("{list}.size"), at => reply.text_at("{list}.{at}.{field}"))
}

fn Person.waiting(self) -> List<Text> { column(@client.get("/awaiting-reprint"), "items", "id") }
fn Person.ask_for(self, row: Str) -> Reply { @client.post("/rows/{row}/reprint", "") }

// Whatever has been reprinted, it has cost Awa nothing.
fn Shop.expect_left(self, waiting: [Text], reserve_mm: Int) {
  expect @director.waiting() == waiting and @director.reserve_mm() == reserve_mm
  allowance = @awa.client.get("/exhibitors/{@awa.id}")
  expect allowance.int_at("granted_mm") == 900 and allowance.int_at("charged_mm") == 900
}

test "a new roll goes to the waiting reprints before an order can take it" {
  restarts = each(false, true)
  with_server(() => {
    shop = open_shop()
    added = shop.director.add_roll("rag", 610, 1_000)
    if restarts {
      kill()
      start([])
    }

    late = shop.modibo.order([(600, 700)], "rag")
    expect late.status() == 409 and late.text_at("error") == "nothing_fits"
    expect late.text_at("left_out.0.reason") == "out_of_paper"

    expect added.status() == 201 and added.int_at("used_mm") == 900
    expect added.int_at("left_mm") == 100
    expect column(added, "reprints", "reprint_of") == [shop.a, shop.b]
    expect added.int_at("reprints.0.start_mm") == 0 and added.int_at("reprints.1.start_mm") == 500
    shop.expect_left([], reserve_mm: 100)
    expect shop.director.ask_for(shop.a).text_at("error") == "not_awaiting_reprint"

    orders = shop.awa.client.get("/exhibitors/{shop.awa.id}/orders")
    for at in 0..2 {
      expect orders.json_at("items.{at}.reprints") == "[{added.json_at("reprints.{at}")}]"
    }
  })
}
