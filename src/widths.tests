// Correcting a roll's width.
import tasks
import server/scenarios { Reply, kill, start }
import ./scenes { Person, column, exhibitor, hire, list_of, with_server }

with scenarios

// One rag roll was entered as 610 wide and 3,000 long. Awa has 2,000, so the reserve is 1,000.
data OneRoll { curator: Person, awa: Person, rag: Text }

fn open_with_one_roll() -> OneRoll {
  curator = hire("kadi", "curator")
  rag = curator.add_roll("rag", 610, 3_000).text_at("id")
  OneRoll { curator, awa: exhibitor("awa", 2_000), rag }
}

fn OneRoll.correct(self, width_mm: Int) -> Reply { @curator.correct_width(@rag, width_mm) }
fn OneRoll.order(self, sizes: [(Int, Int)]) -> Reply { @awa.order(sizes, "rag") }
fn OneRoll.rolls(self) -> Reply { @awa.client.get("/rolls") }
fn OneRoll.queue(self) -> Reply { @curator.client.get("/rolls/{@rag}/queue") }

fn OneRoll.preview(self, sizes: [(Int, Int)]) -> Reply {
  @awa.client.post("/previews", list_of(sizes, "rag"))
}

fn OneRoll.is_unchanged(self, order: Reply) -> Bool {
  @awa.client.get("/orders/{order.text_at("id")}").body == order.body
}

const pair: List<(Int, Int)> = [(500, 700), (500, 700)]

test "a wider roll holds two prints in one row" {
  with_server(() => {
    shop = open_with_one_roll()
    narrow = shop.preview(pair)
    expect narrow.int_at("rows.size") == 2 and narrow.int_at("charge_mm") == 1_400

    corrected = shop.correct(1_118)
    expect corrected.status() == 200 and corrected.text_at("id") == shop.rag
    expect corrected.text_at("paper") == "rag" and corrected.int_at("width_mm") == 1_118
    expect corrected.int_at("length_mm") == 3_000 and corrected.int_at("used_mm") == 0
    expect corrected.json_at("reprints") == "[]"
    expect corrected.body == shop.curator.correct_length(shop.rag, 3_000).body

    wide = shop.preview(pair)
    expect wide.int_at("rows.size") == 1 and wide.int_at("charge_mm") == 700
    expect shop.curator.reserve_mm() == 1_000
  })
}

test "a print that was too wide can be ordered on the wider roll" {
  with_server(() => {
    shop = open_with_one_roll()
    refused = shop.order([(800, 900)])
    expect refused.status() == 409 and refused.text_at("error") == "nothing_fits"
    expect refused.text_at("left_out.0.reason") == "too_wide"

    _ = shop.correct(1_118)
    order = shop.order([(800, 900)])
    expect order.status() == 201 and order.int_at("charge_mm") == 800
    expect order.json_at("rows.0.prints.0.is_turned") == "true"
  })
}

test "an order keeps its layout on a wider roll, until it's cancelled and placed again" {
  with_server(() => {
    shop = open_with_one_roll()
    order = shop.order(pair)
    queue = shop.queue()
    expect order.int_at("charge_mm") == 1_400 and column(queue, "items", "start_mm") == ["0", "700"]

    expect shop.correct(1_118).status() == 200
    expect shop.is_unchanged(order) and shop.queue().body == queue.body
    expect shop.awa.left_mm() == 600

    _ = shop.awa.cancel(order.text_at("id"))
    again = shop.order(pair)
    expect column(again, "rows", "start_mm") == ["0"] and again.int_at("charge_mm") == 700

    kill()
    start([])
    rolls = shop.rolls()
    expect rolls.int_at("items.0.width_mm") == 1_118 and rolls.int_at("items.0.used_mm") == 700
  })
}

test "a print that was left out isn't tried again" {
  with_server(() => {
    shop = open_with_one_roll()
    order = shop.order([(800, 900), (500, 700)])
    expect column(order, "left_out", "reason") == ["too_wide"]
    expect shop.correct(1_118).status() == 200 and shop.is_unchanged(order)
  })
}

test "a narrower roll keeps its rows, and later ones are laid out for it" {
  with_server(() => {
    shop = open_with_one_roll()
    order = shop.order([(400, 700)])
    expect order.int_at("rows.0.prints.0.across_mm") == 400 and order.int_at("charge_mm") == 700
    expect shop.preview([(400, 600)]).int_at("charge_mm") == 400

    expect shop.correct(430).status() == 200 and shop.is_unchanged(order)
    expect shop.preview([(600, 500)]).text_at("left_out.0.reason") == "too_wide"
    later = shop.order([(400, 600)])
    expect later.int_at("rows.0.start_mm") == 700 and later.int_at("charge_mm") == 600
  })
}

test "a row goes on the roll that's now the narrowest" {
  with_server(() => {
    shop = open_with_one_roll()
    second = shop.curator.add_roll("rag", 900, 3_000).text_at("id")
    expect column(shop.preview([(600, 500)]), "rows", "roll") == [shop.rag]
    _ = shop.correct(1_118)
    expect column(shop.preview([(600, 500)]), "rows", "roll") == [second]
  })
}

test "only a curator corrects a width, to one that a new roll could have" {
  with_server(() => {
    shop = open_with_one_roll()
    at_start = shop.rolls()
    for person in [shop.awa, hire("moussa", "printer")] {
      expect person.correct_width(shop.rag, 1_118).status() == 403
    }

    expect shop.curator.correct_width("nothing", 1_118).status() == 404
    for body in [`{"width_mm":0}`, `{"width_mm":100001}`, `{"width_mm":610.5}`, `{}`] {
      expect shop.curator.client.put("/rolls/{shop.rag}/width", body).status() == 400
    }

    expect shop.correct(610).status() == 200
    expect shop.rolls().body == at_start.body

    for width_mm in [1, 100_000] { expect shop.correct(width_mm).int_at("width_mm") == width_mm }
  })
}

test "a roll can't be made narrower than its widest row, until that's printed" {
  with_server(() => {
    shop = open_with_one_roll()

    // The middle row is two prints that each take 250 across with their borders.
    print = `{"paper":"rag","width_mm":230,"height_mm":680,"border_mm":10}`
    _ = shop.order([(100, 100)])
    order = shop.awa.client.post("/orders", "\{\"prints\":[{print},{print}]}")
    _ = shop.order([(100, 100)])
    row = order.text_at("rows.0.id")
    before = shop.rolls()
    refused = shop.correct(499)
    expect refused.status() == 409 and refused.text_at("error") == "already_used"
    expect shop.rolls().body == before.body
    expect shop.correct(500).int_at("width_mm") == 500

    printed = if each(false, true) {
      shop.curator.print(row)
    } else {
      shop.curator.spoil(row, "photographer")
    }

    expect printed.status() == 200

    // The last row is still to be printed.
    expect shop.correct(99).status() == 409 and shop.correct(100).int_at("width_mm") == 100
  })
}

test "neither a withdrawn row nor one on another roll keeps a roll wide" {
  with_server(() => {
    shop = open_with_one_roll()
    _ = shop.curator.add_roll("rag", 900, 3_000)
    expect shop.order([(800, 900)]).status() == 201
    order = shop.order([(600, 500)])
    expect shop.correct(430).status() == 409

    _ = shop.awa.cancel(order.text_at("id"))
    expect shop.correct(430).status() == 200
  })
}

test "if an order races a narrowing, one of them is refused" {
  with_server(() => {
    shop = open_with_one_roll()
    statuses = simulate(only: [], () => tasks.map_index(2, at => match at {
      0 => shop.order([(600, 500)]).status()
      else => shop.correct(430).status()
    }))

    rolls = shop.rolls()
    saved = (rolls.int_at("items.0.width_mm"), rolls.int_at("items.0.used_mm"))
    expect (statuses == [201, 409] and saved == (610, 500))
      or (statuses == [409, 200] and saved == (430, 0))
  })
}

// A 610 roll was entered as 1,118 wide, and Awa's order is one row that's 1,000 across.
data Mistake { shop: OneRoll, printer: Person, modibo: Person, order: Reply, row: Text }

fn enter_too_wide() -> Mistake {
  (curator, printer) = (hire("kadi", "curator"), hire("moussa", "printer"))
  rag = curator.add_roll("rag", 1_118, 30_000).text_at("id")
  (shop, modibo) =
    (OneRoll { curator, awa: exhibitor("awa", 2_000), rag }, exhibitor("modibo", 2_000))
  order = shop.order(pair)
  expect column(order, "rows", "length_mm") == ["700"] and curator.reserve_mm() == 26_000
  Mistake { shop, printer, modibo, order, row: order.text_at("rows.0.id") }
}

// The row holds the correction up until it's printed, and the correction then leaves it alone.
fn Mistake.print_and_correct(self, row: Str) {
  refused = @shop.correct(610)
  expect refused.status() == 409 and refused.text_at("error") == "already_used"
  expect @printer.print(row).status() == 200
  printed = @shop.awa.client.get("/orders/{@order.text_at("id")}")
  expect @shop.correct(610).status() == 200 and @shop.is_unchanged(printed)
}

fn Mistake.expect_narrow_reprint(self, row: Str) {
  spoiled = @printer.spoil(row, "shop")
  expect column(spoiled, "reprints", "length_mm") == ["700", "700"]
  expect column(spoiled, "reprints", "prints.size") == ["1", "1"]
  expect column(spoiled, "reprints", "prints.0.across_mm") == ["500", "500"]
}

test "a roll is narrowed once its wide row is printed, and that row's reprint fits it" {
  with_server(() => {
    mistake = enter_too_wide()
    Mistake { shop, modibo, row, .. } = mistake
    mistake.print_and_correct(row)
    mistake.expect_narrow_reprint(row)
    expect shop.curator.reserve_mm() == 24_600 and shop.awa.left_mm() == 1_300

    kill()
    start([])
    expect shop.rolls().int_at("items.0.width_mm") == 610
    refused = modibo.order([(900, 1_000)], "rag")
    expect refused.status() == 409 and refused.text_at("error") == "nothing_fits"
    expect refused.text_at("left_out.0.reason") == "too_wide"
  })
}

test "a wide reprint keeps a roll from being narrowed until it's printed too" {
  with_server(() => {
    mistake = enter_too_wide()
    Mistake { shop, printer, row, .. } = mistake
    spoiled = printer.spoil(row, "shop")
    expect column(spoiled, "reprints", "prints.1.x_mm") == ["500"]

    wide_copy = spoiled.text_at("reprints.0.id")
    mistake.print_and_correct(wide_copy)
    mistake.expect_narrow_reprint(wide_copy)
    expect shop.curator.reserve_mm() == 23_900 and shop.awa.left_mm() == 1_300
  })
}

test "a reprint waits if its print is too wide for the narrowed roll, until a roll holds it" {
  with_server(() => {
    shop = open_with_one_roll()
    row = shop.order([(600, 500)]).text_at("rows.0.id")
    expect shop.curator.print(row).status() == 200 and shop.correct(430).status() == 200
    expect shop.curator.spoil(row, "shop").json_at("reprints") == "[]"
    expect column(shop.curator.add_roll("rag", 610, 500), "reprints", "reprint_of") == [row]
  })
}

test "if spoiling races a narrowing, the reprint fits the width that the roll ends up with" {
  with_server(() => {
    Mistake { shop, printer, row, .. } = enter_too_wide()
    _ = printer.print(row)
    statuses = simulate(only: [], () => tasks.map_index(2, at => match at {
      0 => printer.spoil(row, "shop").status()
      else => shop.correct(610).status()
    }))

    saved = (shop.rolls().int_at("items.0.width_mm"), column(shop.queue(), "items", "prints.size"))
    expect (statuses == [200, 409] and saved.0 == 1_118 and saved.1 == ["2"])
      or (statuses == [200, 200] and saved.0 == 610 and saved.1 == ["1", "1"])
  })
}
