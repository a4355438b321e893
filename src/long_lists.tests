// What long lists of ordinary sizes cost. The tests in planning/ compare many more with models.
import random
import server/scenarios { Reply }
import ./scenes {
  Person, WantedPrint, column, exhibitor, list_of, order_body, signed_in, with_server,
}

with scenarios

// Stocks a rag roll of each width, and returns Awa.
fn awa_with_rolls(widths: [Int], share_mm: Int) -> Person {
  for width_mm in widths { _ = signed_in("director").add_roll("rag", width_mm, 30_000) }
  exhibitor("awa", share_mm)
}

fn series(count: Int, width_mm: Int, height_mm: Int) -> List<(Int, Int)> {
  List.filled(count, (width_mm, height_mm))
}

fn expect_whole(order: Reply, charge_mm: Int) {
  expect order.json_at("left_out") == "[]" and order.int_at("charge_mm") == charge_mm
}

fn forty() -> List<(Int, Int)> { series(20, 500, 700) + series(20, 600, 600) }

test "twenty prints each of two sizes share twenty rows" {
  share_mm = each(28_000, 14_000)
  with_server(() => expect_whole(awa_with_rolls([1_118], share_mm).order(forty(), "rag"), 14_000))
}

test "a millimeter under the price of forty prints leaves out only the last" {
  with_server(() => {
    order = awa_with_rolls([1_118], 13_999).order(forty(), "rag")
    expect order.int_at("charge_mm") == 13_800 and column(order, "left_out", "rank") == ["40"]
    expect order.text_at("left_out.0.reason") == "over_allowance"
  })
}

test "two sizes that go three to a row cost the least" {
  sizes = series(10, 297, 420) + series(20, 400, 400)
  with_server(() => expect_whole(awa_with_rolls([1_118], 28_000).order(sizes, "rag"), 4_200))
}

test "two sizes cost the same when they're shuffled together" {
  var sizes = series(25, 406, 508) + series(15, 500, 500), rng = random.new(1)
  if each(false, true) { rng.shuffle(edit sizes) }
  with_server(() => expect_whole(awa_with_rolls([914], 28_000).order(sizes, "rag"), 10_160))
}

test "prints that are one size with their borders, or when turned, count as one size" {
  prints = List.filled(10, `{"paper":"rag","width_mm":500,"height_mm":700}`)
    + List.filled(10, `{"paper":"rag","width_mm":660,"height_mm":460,"border_mm":20}`)
    + List.filled(20, `{"paper":"rag","width_mm":560,"height_mm":560,"border_mm":20}`)
  with_server(() => {
    order =
      awa_with_rolls([1_118], 14_000).client.post("/orders", "\{\"prints\":[{prints.join(",")}]}")
    expect_whole(order, 14_000)
    expect order.int_at("rows.size") == 20
  })
}

test "a series fills the end of a wide roll, and goes on along a narrow one" {
  with_server(() => {
    director = signed_in("director")
    wide = director.add_roll("rag", 1_118, 1_400).text_at("id")
    narrow = director.add_roll("rag", 610, 30_000).text_at("id")
    order = exhibitor("awa", 10_000).order(series(12, 500, 700), "rag")
    expect_whole(order, 7_000)
    expect column(order, "rows", "roll") == List.filled(2, wide) + List.filled(8, narrow)
    expect column(order, "rows", "prints.size")
      == List<Text>.filled(2, "2") + List<Text>.filled(8, "1")
    expect column(order, "rows", "length_mm").all(length_mm => length_mm == "700")
  })
}

test "a few prints of a third size still let two large sizes share their rows" {
  (sizes, least_mm) = each(
    (series(1, 100, 150) + forty(), 14_100),
    (forty() + series(1, 100, 150), 14_100),
    (series(10, 500, 700) + series(5, 210, 297) + series(10, 600, 600), 7_297),
  )

  with_server(() => expect_whole(awa_with_rolls([1_118], 28_000).order(sizes, "rag"), least_mm))
}

test "twelve small prints, alike or not, still let two large sizes share their rows" {
  var odd = series(12, 200, 300)
  if each(false, true) { odd = List.filled_by(12, at => (200 - at, 300 - at)) }
  sizes = series(27, 500, 700) + odd + series(24, 600, 600)
  with_server(() => {
    order = awa_with_rolls([1_118], 28_000).order(sizes, "rag")
    expect order.json_at("left_out") == "[]" and order.int_at("charge_mm") <= 18_600
  })
}

// Orders the sizes on rag, with one more print at this position.
fn order_with(awa: Person, sizes: [(Int, Int)], at: Int, extra: WantedPrint) -> Reply {
  var prints =
    sizes.map(((width_mm, height_mm)) => WantedPrint { paper: "rag", width_mm, height_mm })
  prints.insert(at, extra)
  awa.client.post("/orders", order_body(prints))
}

fn each_misfit() -> (WantedPrint, Text) {
  each(
    (WantedPrint { paper: "rag", width_mm: 1_200, height_mm: 1_800 }, "too_wide"),
    (WantedPrint { paper: "rga", width_mm: 600, height_mm: 600 }, "unknown_paper"),
    (WantedPrint { paper: "rag", width_mm: 1_000, height_mm: 20_500 }, "over_allowance"),
  )
}

test "a print that's left out doesn't make two sizes cost more" {
  ((misfit, reason), at, share_mm) = (each_misfit(), each(0, 15), each(20_000, 10_500))
  sizes = series(15, 600, 600) + series(15, 500, 700)
  with_server(() => {
    order = order_with(awa_with_rolls([610, 1_118], share_mm), sizes, at, misfit)
    expect column(order, "left_out", "rank") == ["{at + 1}"]
    expect order.text_at("left_out.0.reason") == reason and order.int_at("charge_mm") == 10_500
  })
}

test "a print that's left out doesn't change what five sizes cost" {
  (misfit, reason) = each_misfit()
  sizes = series(10, 500, 700)
    + series(3, 500, 500)
    + series(5, 406, 508)
    + series(10, 400, 400)
    + series(4, 600, 600)
  with_server(() => {
    awa = awa_with_rolls([610, 1_118], 20_000)
    alone = awa.client.post("/previews", list_of(sizes, "rag"))
    order = order_with(awa, sizes, 0, misfit)
    expect column(order, "left_out", "reason") == [reason]
    expect order.int_at("charge_mm") == alone.int_at("charge_mm")
  })
}

test "an allowance that's just a list's price buys it" {
  (sizes, price_mm) = each(
    (series(5, 130, 180) + series(5, 100, 150) + series(5, 200, 300), 480),
    (
      series(1, 600, 600)
        + series(10, 200, 300)
        + series(2, 500, 700)
        + series(6, 500, 500)
        + series(9, 130, 180),
      3_380,
    ),
  )

  with_server(() => {
    awa = awa_with_rolls([1_118], 28_000)
    expect_whole(awa.client.post("/previews", list_of(sizes, "rag")), price_mm)
    _ = signed_in("director").grant(awa, price_mm - 28_000)
    expect_whole(awa.order(sizes, "rag"), price_mm)
    expect awa.left_mm() == 0
  })
}
