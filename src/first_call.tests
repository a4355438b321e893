// Waiting reprints have first call on new paper.
import server/scenarios { Reply, kill, start }
import ./scenes { Person, exhibitor, signed_in, with_server }

with scenarios

// The shop has spoiled two of Awa's rows, `a` of 500 mm and `b` of 400. There's no rag left for
// them, and the reserve is 0. Modibo hasn't spent any of his 1,000 mm.
data Shop {
  director: Person,
  awa: Person,
  modibo: Person,
  rag: Text,
  matte: Text,
  a: Text,
  b: Text,
}

fn open_shop() -> Shop {
  director = signed_in("director")
  rag = director.add_roll("rag", 610, 900).text_at("id")
  matte = director.add_roll("matte", 610, 1_000).text_at("id")
  (awa, modibo) = (exhibitor("awa", 900), exhibitor("modibo", 1_000))
  a = awa.order([(600, 500)], "rag").text_at("rows.0.id")
  b = awa.order([(600, 400)], "rag").text_at("rows.0.id")
  for row in [b, a] { _ = director.spoil(row, "shop") }
  Shop { director, awa, modibo, rag, matte, a, b }
}

// One field of each item in a reply's list.
fn column(reply: Reply, list: Str, field: Str) -> List<Text> {
  List.filled_by(reply.int_at("{list}.size"), at => reply.text_at("{list}.{at}.{field}"))
}

fn Person.waiting(self) -> List<Text> { column(@client.get("/awaiting-reprint"), "items", "id") }

fn Person.with_key(self, key: Str) -> Person {
  Person { id: @id, client: @client.with_header("idempotency-key", key) }
}

// Whatever has been reprinted, it has cost Awa nothing.
fn Shop.expect_left(self, waiting: [Text], reserve_mm: Int) {
  expect @director.waiting() == waiting and @director.reserve_mm() == reserve_mm
  allowance = @awa.client.get("/exhibitors/{@awa.id}")
  expect allowance.int_at("granted_mm") == 900 and allowance.int_at("charged_mm") == 900
}

test "a new roll goes to the waiting reprints before an order can take it" {
  restarts = each(false, true)
  with_server(() => {
    shop = open_shop()
    added = shop.director.add_roll("rag", 610, 1_000)
    if restarts {
      kill()
      start([])
    }

    late = shop.modibo.order([(600, 700)], "rag")
    expect late.status() == 409 and late.text_at("error") == "nothing_fits"
    expect late.text_at("left_out.0.reason") == "out_of_paper"

    expect added.status() == 201 and added.int_at("used_mm") == 900
    expect added.int_at("left_mm") == 100
    expect column(added, "reprints", "reprint_of") == [shop.a, shop.b]
    expect added.int_at("reprints.0.start_mm") == 0 and added.int_at("reprints.1.start_mm") == 500
    shop.expect_left([], reserve_mm: 100)
    expect shop.director.ask_for(shop.a).text_at("error") == "not_awaiting_reprint"

    orders = shop.awa.client.get("/exhibitors/{shop.awa.id}/orders")
    for at in 0..2 {
      expect orders.json_at("items.{at}.reprints") == "[{added.json_at("reprints.{at}")}]"
    }
  })
}

test "a new roll reprints the rows that it can, and one that it can't holds up no other" {
  with_server(() => {
    shop = open_shop()
    (length_mm, made, waiting, reserve_mm) =
      each((600, shop.a, shop.b, 100), (450, shop.b, shop.a, 50))
    added = shop.director.add_roll("rag", 610, length_mm)
    expect column(added, "reprints", "reprint_of") == [made]
    expect added.int_at("reprints.0.start_mm") == 0
    shop.expect_left([waiting], reserve_mm)
  })
}

test "nothing is set aside for a row that still can't be made" {
  with_server(() => {
    shop = open_shop()
    expect shop.director.add_roll("rag", 610, 399).json_at("reprints") == "[]"
    shop.expect_left([shop.a, shop.b], reserve_mm: 399)

    granted = shop.director.grant(shop.modibo, 399)
    expect granted.status() == 201 and granted.json_at("reprints") == "[]"
    shop.expect_left([shop.a, shop.b], reserve_mm: 0)
  })
}

test "a roll that's corrected to a greater length goes to the waiting reprints" {
  with_server(() => {
    shop = open_shop()
    corrected = shop.director.correct_roll(shop.rag, 1_400)
    expect corrected.status() == 200 and corrected.int_at("left_mm") == 0
    expect column(corrected, "reprints", "reprint_of") == [shop.a]
    expect corrected.int_at("reprints.0.start_mm") == 900
    shop.expect_left([shop.b], reserve_mm: 0)
  })
}

test "a negative grant goes to the waiting reprints, once however often it's sent" {
  with_server(() => {
    shop = open_shop()
    expect shop.director.correct_roll(shop.matte, 0).json_at("reprints") == "[]"
    shop.expect_left([shop.a, shop.b], reserve_mm: -1_000)
    expect shop.director.add_roll("rag", 610, 1_000).json_at("reprints") == "[]"

    director = shop.director.with_key("take back")
    granted = director.grant(shop.modibo, -500)
    expect granted.int_at("granted_mm") == 500 and granted.int_at("charged_mm") == 0
    expect column(granted, "reprints", "reprint_of") == [shop.a]
    shop.expect_left([shop.b], reserve_mm: 0)

    again = director.grant(shop.modibo, -500)
    expect again.status() == 201 and again.body == granted.body
    expect shop.modibo.left_mm() == 500
    shop.expect_left([shop.b], reserve_mm: 0)
  })
}
