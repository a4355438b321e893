// Waiting reprints have first call on new paper.
import tasks
import server/scenarios { kill, power_loss, start }
import ./scenes { Person, column, exhibitor, sign_up, signed_in, with_server }

with scenarios

// The shop has spoiled two of Awa's rows, `a` of 500 mm and `b` of 400. There's no rag left for
// them, and the reserve is 0. Modibo hasn't spent any of his 1,000 mm.
data TwoWaiting {
  director: Person,
  awa: Person,
  modibo: Person,
  rag: Text,
  matte: Text,
  a: Text,
  b: Text,
}

fn open_with_two_waiting() -> TwoWaiting {
  director = signed_in("director")
  rag = director.add_roll("rag", 610, 900).text_at("id")
  matte = director.add_roll("matte", 610, 1_000).text_at("id")
  (awa, modibo) = (exhibitor("awa", 900), exhibitor("modibo", 1_000))
  a = awa.order([(600, 500)], "rag").text_at("rows.0.id")
  b = awa.order([(600, 400)], "rag").text_at("rows.0.id")
  for row in [b, a] { _ = director.spoil(row, "shop") }
  TwoWaiting { director, awa, modibo, rag, matte, a, b }
}

// Whatever has been reprinted, it has cost Awa nothing.
fn TwoWaiting.expect_left(self, waiting: [Text], reserve_mm: Int) {
  expect @director.waiting() == waiting and @director.reserve_mm() == reserve_mm
  allowance = @awa.client.get("/exhibitors/{@awa.id}")
  expect allowance.int_at("granted_mm") == 900 and allowance.int_at("charged_mm") == 900
}

test "a new roll goes to the waiting reprints before an order can take it" {
  restarts = each(false, true)
  with_server(() => {
    shop = open_with_two_waiting()
    added = shop.director.add_roll("rag", 610, 1_000)
    if restarts {
      kill()
      start([])
    }

    late = shop.modibo.order([(600, 700)], "rag")
    expect late.status() == 409 and late.text_at("error") == "nothing_fits"
    expect late.text_at("left_out.0.reason") == "out_of_paper"

    expect added.status() == 201 and added.int_at("used_mm") == 900
    expect added.int_at("left_mm") == 100
    expect column(added, "reprints", "reprint_of") == [shop.a, shop.b]
    expect added.int_at("reprints.0.start_mm") == 0 and added.int_at("reprints.1.start_mm") == 500
    shop.expect_left([], reserve_mm: 100)
    expect shop.director.ask_for(shop.a).text_at("error") == "not_awaiting_reprint"

    orders = shop.awa.client.get("/exhibitors/{shop.awa.id}/orders")
    for at in 0..2 {
      expect orders.json_at("items.{at}.reprints") == "[{added.json_at("reprints.{at}")}]"
    }
  })
}

test "a new roll reprints the rows that it can, and one that it can't holds up no other" {
  with_server(() => {
    shop = open_with_two_waiting()
    (length_mm, made, waiting, reserve_mm) =
      each((600, shop.a, shop.b, 100), (450, shop.b, shop.a, 50))
    added = shop.director.add_roll("rag", 610, length_mm)
    expect column(added, "reprints", "reprint_of") == [made]
    expect added.int_at("reprints.0.start_mm") == 0
    shop.expect_left([waiting], reserve_mm)
  })
}

test "nothing is set aside for a row that still can't be made" {
  with_server(() => {
    shop = open_with_two_waiting()
    expect shop.director.add_roll("rag", 610, 399).json_at("reprints") == "[]"
    shop.expect_left([shop.a, shop.b], reserve_mm: 399)

    granted = shop.director.grant(shop.modibo, 399)
    expect granted.status() == 201 and granted.json_at("reprints") == "[]"
    shop.expect_left([shop.a, shop.b], reserve_mm: 0)
  })
}

test "a roll that's corrected to a greater length goes to the waiting reprints" {
  with_server(() => {
    shop = open_with_two_waiting()
    corrected = shop.director.correct_length(shop.rag, 1_400)
    expect corrected.status() == 200 and corrected.int_at("left_mm") == 0
    expect column(corrected, "reprints", "reprint_of") == [shop.a]
    expect corrected.int_at("reprints.0.start_mm") == 900
    shop.expect_left([shop.b], reserve_mm: 0)
  })
}

// Awa's rows are 600 across, so a roll of 300 holds neither until it's widened.
fn TwoWaiting.add_narrow_roll(self) -> Text {
  narrow = @director.add_roll("rag", 300, 1_000).text_at("id")
  @expect_left([@a, @b], reserve_mm: 1_000)
  narrow
}

test "a roll that's corrected to a greater width goes to the waiting reprints" {
  with_server(() => {
    shop = open_with_two_waiting()
    corrected = shop.director.correct_width(shop.add_narrow_roll(), 610)
    expect shop.modibo.order([(600, 700)], "rag").text_at("left_out.0.reason") == "out_of_paper"

    expect corrected.status() == 200 and corrected.int_at("used_mm") == 900
    expect column(corrected, "reprints", "reprint_of") == [shop.a, shop.b]
    expect column(corrected, "reprints", "start_mm") == ["0", "500"]
    shop.expect_left([], reserve_mm: 100)
  })
}

test "a reprint is laid out again for a roll's corrected width" {
  with_server(() => {
    shop = open_with_two_waiting()
    narrow = shop.add_narrow_roll()
    expect shop.director.correct_width(narrow, 399).json_at("reprints") == "[]"

    corrected = shop.director.correct_width(narrow, 400)
    expect column(corrected, "reprints", "reprint_of") == [shop.b]
    expect corrected.int_at("reprints.0.prints.0.across_mm") == 400
    shop.expect_left([shop.a], reserve_mm: 400)
  })
}

test "a negative grant goes to the waiting reprints, once however often it's sent" {
  with_server(() => {
    shop = open_with_two_waiting()
    expect shop.director.correct_length(shop.matte, 0).json_at("reprints") == "[]"
    shop.expect_left([shop.a, shop.b], reserve_mm: -1_000)
    expect shop.director.add_roll("rag", 610, 1_000).json_at("reprints") == "[]"

    director = shop.director.with_key("take back")
    granted = director.grant(shop.modibo, -500)
    expect granted.int_at("granted_mm") == 500 and granted.int_at("charged_mm") == 0
    expect column(granted, "reprints", "reprint_of") == [shop.a]
    shop.expect_left([shop.b], reserve_mm: 0)

    again = director.grant(shop.modibo, -500)
    expect again.status() == 201 and again.body == granted.body
    expect shop.modibo.left_mm() == 500
    shop.expect_left([shop.b], reserve_mm: 0)
  })
}

test "a row that only fits after a later one's reprint isn't left waiting" {
  with_server(() => {
    (director, awa, modibo) = (signed_in("director"), sign_up("awa"), sign_up("modibo"))
    awkward = director.spoil_awkward_row(awa, "rag")

    // This row's reprint will use up the stub, but for now the reserve is 0.
    _ = director.grant(awa, 10)
    later = awa.order([(80, 10)], "rag").text_at("rows.0.id")
    _ = director.correct_length(awkward.stub, 20)
    _ = director.grant(modibo, 270)
    _ = director.spoil(later, "shop")
    expect director.waiting() == [awkward.id, later]

    made = column(director.grant(modibo, -270), "reprints", "reprint_of")
    expect made.first() == later and made.last() == awkward.id
    expect director.waiting().is_empty()
  })
}

// A release from before first call could leave such a row in its data too.
test "a row that could be made waits for a request that brings paper, of whatever type" {
  with_server(() => {
    (director, awa) = (signed_in("director"), sign_up("awa"))
    gloss = director.add_roll("gloss", 610, 1_000).text_at("id")
    repeater = director.with_key("one roll")
    added = repeater.add_roll("gloss", 610, 1)
    row = director.spoil_awkward_row(awa, "rag")

    for reply in [
      director.correct_length(row.stub, 0),
      director.correct_length(gloss, 1_000),
      director.correct_width(gloss, 610),
      director.correct_width(gloss, 600),
      director.grant(awa, 100),
    ] {
      expect reply.json_at("reprints") == "[]"
    }

    expect repeater.add_roll("gloss", 610, 1).body == added.body
    expect director.grant(awa, -101).text_at("error") == "already_spent"
    expect director.correct_length("nothing", 1).status() == 404
    expect awa.add_roll("rag", 610, 1_000).status() == 403
    expect director.waiting() == [row.id]

    brought = match each(0..4) {
      0 => director.add_roll("gloss", 610, 0)
      1 => director.correct_length(gloss, 1_001)
      2 => director.correct_width(gloss, 601)
      else => director.grant(awa, -1)
    }

    expect brought.text_at("reprints.0.reprint_of") == row.id and director.waiting().is_empty()
  })
}

test "an order, a grant and the printer can't come between new paper and its reprints" {
  with_server(() => {
    shop = open_with_two_waiting()
    statuses = simulate(only: [], () => tasks.map_index(4, at => match at {
      0 => shop.director.add_roll("rag", 610, 1_000).status()
      1 => shop.modibo.order([(600, 700)], "rag").status()
      2 => shop.director.grant(shop.modibo, 101).status()
      else => shop.director.ask_for(shop.b).status()
    }))

    expect statuses == [201, 409, 409, 409]
    shop.expect_left([], reserve_mm: 100)
  })
}

test "whatever fails, paper and its reprints are saved together, and a retry makes them once" {
  with_server(() => {
    shop = open_with_two_waiting()
    director = shop.director.with_key("more rag")
    first = simulate(() => director.add_roll("rag", 610, 1_000))
    power_loss()
    start([])

    if shop.director.client.get("/rolls").int_at("items.size") == 3 {
      shop.expect_left([], reserve_mm: 100)
    } else {
      expect first.end is not :status(201)
      shop.expect_left([shop.a, shop.b], reserve_mm: 0)
    }

    expect column(director.add_roll("rag", 610, 1_000), "reprints", "reprint_of")
      == [shop.a, shop.b]
    shop.expect_left([], reserve_mm: 100)
  })
}

test "an order can't come between a wider roll and its reprints" {
  with_server(() => {
    shop = open_with_two_waiting()
    narrow = shop.add_narrow_roll()
    statuses = simulate(only: [], () => tasks.map_index(2, at => match at {
      0 => shop.director.correct_width(narrow, 610).status()
      else => shop.modibo.order([(600, 700)], "rag").status()
    }))

    expect statuses == [200, 409]
    shop.expect_left([], reserve_mm: 100)
  })
}

test "whatever fails, a width and its reprints are saved together, and a retry makes them once" {
  with_server(() => {
    shop = open_with_two_waiting()
    narrow = shop.add_narrow_roll()
    director = shop.director.with_key("wider")
    first = simulate(() => director.correct_width(narrow, 610))
    power_loss()
    start([])

    if shop.director.client.get("/rolls").int_at("items.2.width_mm") == 610 {
      shop.expect_left([], reserve_mm: 100)
    } else {
      expect first.end is not :status(200)
      shop.expect_left([shop.a, shop.b], reserve_mm: 1_000)
    }

    expect column(director.correct_width(narrow, 610), "reprints", "reprint_of") == [shop.a, shop.b]
    shop.expect_left([], reserve_mm: 100)
  })
}
