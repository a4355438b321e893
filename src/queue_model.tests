// Compares the server with a plain model of printing, spoiling, cancelling and correcting widths.
// Each print takes its roll's whole width when it's ordered, and so is a row of its own.
import json { Json }
import random
import server/scenarios
import ./scenes { Person, WantedPrint, column, exhibitor, order_body, signed_in, with_server }

with scenarios

const papers: List<Text> = ["rag", "matte"]
const roll_lengths: List<Int> = [1_500, 6_000]
const share_mm = 3_000

// Rolls, people and orders are known by their positions.
data Row {
  roll: Int,
  order: Int,
  width_mm: Int,
  length_mm: Int,
  is_reprint: Bool = false,
  is_printed: Bool = false,
  is_blamed: Bool = false,
  is_waiting: Bool = false,
}

// `rows` is in the order that they were cut, and `owners` has each order's.
data Model {
  rows: List<Row> = [],
  owners: List<Int> = [],
  roll_widths: List<Int> = [610, 610],
  reserve_mm: Int = 1_500,
}

fn length_of(rows: [Row]) -> Int { rows.sum(row => row.length_mm) }
fn Model.on(self, roll: Int) -> List<Row> { @rows.filter(row => row.roll == roll) }
fn Model.room_mm(self, roll: Int) -> Int { roll_lengths[roll] - length_of(@on(roll)) }

fn Model.left_mm(self, person: Int) -> Int {
  share_mm - length_of(@rows.filter(row => @owners[row.order] == person and not row.is_reprint))
}

fn Model.print(edit self, last: Int) {
  roll = @rows[last].roll
  for edit row in @rows[..last + 1] {
    if row.roll == roll { row.is_printed = true }
  }
}

// The reprint is a copy if that can be had, and otherwise has the print turned.
fn Model.try_reprint(edit self, at: Int) {
  Row { roll, order, width_mm, length_mm, is_waiting, .. } = @rows[at]
  if not is_waiting { return }
  for (across_mm, along_mm) in [(width_mm, length_mm), (length_mm, width_mm)] {
    if across_mm > @roll_widths[roll] or along_mm > min(@reserve_mm, @room_mm(roll)) { continue }
    @rows[at].is_waiting = false
    @rows.push(Row { roll, order, width_mm: across_mm, length_mm: along_mm, is_reprint: true })
    @reserve_mm -= along_mm
    return
  }
}

fn Model.blame_shop(edit self, at: Int) -> Bool {
  if @rows[at].is_blamed { return false }
  @print(at)
  @rows[at].is_blamed = true
  @rows[at].is_waiting = true
  @try_reprint(at)
  true
}

fn Model.cancel(edit self, order: Int) -> Bool {
  kept = @rows.filter(row => row.order != order or row.is_printed or row.is_reprint)
  if kept.size == @rows.size { return false }
  @rows = kept
  for at in 0..kept.size { @try_reprint(at) }
  true
}

// Only a row that's still to be printed has to fit the new width.
fn Model.correct_width(edit self, roll: Int, width_mm: Int) -> Bool {
  if @on(roll).any(row => not row.is_printed and row.width_mm > width_mm) { return false }
  @roll_widths[roll] = width_mm
  for at in 0..@rows.size { @try_reprint(at) }
  true
}

data Shown is Json { id: Text, order: Text, start_mm: Int, length_mm: Int, is_printed: Bool }
data Listed is Json { items: List<Shown> }

// The real server, with its ids for the rolls and the orders.
data Server { director: Person, people: List<Person>, rolls: List<Text>, orders: List<Text> = [] }

fn Server.listed(self, roll: Int, list: Str) -> List<Shown> {
  json.decode<Listed>(@director.client.get("/rolls/{@rolls[roll]}/{list}?limit=200").body).items
}

fn Server.row_id(self, model: Model, at: Int) -> Text {
  roll = model.rows[at].roll
  @listed(roll, "rows")[model.rows[..at].count(row => row.roll == roll)].id
}

// Orders one or two prints on each paper, or as many of those as there's room for.
fn Server.order(edit self, edit model: Model, edit rng: random.Rng) {
  (person, order) = (rng.below(2), model.owners.size)
  model.owners.push(person)
  var prints = List<WantedPrint>()
  for roll, paper in papers {
    (width_mm, length_mm) = (model.roll_widths[roll], 100 * (1 + rng.below(3)))
    for _ in 0..=rng.below(2) {
      if length_mm > min(model.left_mm(person), model.room_mm(roll)) { break }
      model.rows.push(Row { roll, order, width_mm, length_mm })
      prints.push(WantedPrint { paper, width_mm, height_mm: length_mm })
    }
  }

  if prints.is_empty() { return model.owners.truncate(order) }
  @orders.push(@people[person].client.post("/orders", order_body(prints)).text_at("id"))
}

fn Server.take_step(edit self, edit model: Model, edit rng: random.Rng) {
  kind = rng.below(12)
  if kind < 4 or model.rows.is_empty() { return @order(edit model, edit rng) }

  at = rng.below(model.rows.size)
  if kind < 5 {
    unprinted = model.rows.count(row => not row.is_printed)
    marked = @director.print(@row_id(model, at)).int_at("rows.size")
    model.print(at)
    expect marked == unprinted - model.rows.count(row => not row.is_printed)
  } else if kind < 7 {
    status = @director.spoil(@row_id(model, at / 2), "shop").status()
    expect status == if model.blame_shop(at / 2) { 200 } else { 409 }
  } else if kind < 10 {
    order = model.rows[at].order
    status = @people[model.owners[order]].cancel(@orders[order]).status()
    expect status == if model.cancel(order) { 200 } else { 409 }
  } else {
    (roll, width_mm) = (rng.below(papers.size), 607 + rng.below(7))

    // A queue is seldom empty by chance.
    if rng.below(2) == 0 and model.rows.find_last_where(row => row.roll == roll) is some(last) {
      _ = @director.print(@row_id(model, last))
      model.print(last)
    }

    status = @director.correct_width(@rolls[roll], width_mm).status()
    expect status == if model.correct_width(roll, width_mm) { 200 } else { 409 }
  }
}

fn Server.expect_matches(self, model: Model) {
  stock = @director.client.get("/rolls")
  for roll in 0..papers.size {
    (rows, shown) = (model.on(roll), @listed(roll, "rows"))
    expect shown.size == rows.size
    for at, row in rows {
      (order, start_mm) = (@orders[row.order], length_of(rows[..at]))
      Row { length_mm, is_printed, .. } = row
      expect shown[at] == Shown { id: shown[at].id, order, start_mm, length_mm, is_printed }
    }

    expect @listed(roll, "queue") == shown.filter(row => not row.is_printed)
    expect stock.int_at("items.{roll}.width_mm") == model.roll_widths[roll]
    expect stock.int_at("items.{roll}.used_mm") == length_of(rows)
    expect stock.int_at("items.{roll}.printed_mm") == length_of(rows.filter(row => row.is_printed))
  }

  for at, person in @people { expect person.left_mm() == model.left_mm(at) }
  expect @director.reserve_mm() == model.reserve_mm
  expect @director.waiting().size == model.rows.count(row => row.is_waiting)
}

test "printing, spoiling, cancelling and correcting widths agree with a plain model" {
  set_time_limit(120s)
  seed = each(0..20)
  with_server(() => {
    director = signed_in("director")
    rolls = [0, 1].map(at => director.add_roll(papers[at], 610, roll_lengths[at]).text_at("id"))
    people = ["awa", "modibo"].map(name => exhibitor(name, share_mm))
    var server = Server { director, people, rolls }, model = Model {}, rng = random.new(seed)
    for _ in 0..36 {
      server.take_step(edit model, edit rng)
      server.expect_matches(model)
    }
  })
}
