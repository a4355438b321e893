// These tests break each rule in `State.rules` on purpose. The routes never do, so nothing else
// would notice if a rule were weakened or removed.
import ./paper { Side }

// One roll, and an exhibitor who has a share of it.
fn festival() -> State {
  var state = State { reserve_mm: 600 }
  state.rolls.put("roll", Roll { paper: "matte", width_mm: 610, length_mm: 1_000 })
  state.allowances.put("awa", Allowance { granted_mm: 400 })
  list_grant(edit state, "awa", "1", 400)
  state
}

fn list_grant(edit state: State, exhibitor: Text, id: Text, length_mm: Int) {
  state.grants.put((exhibitor, id), Grant { length_mm, note: "", curator: "", at: Moment.epoch() })
}

// Returns the name of the first rule that the edit breaks.
fn broken_by(
  user_id: Str,
  role: Role,
  make_edit: fn(edit State),
  before: State = festival(),
) -> Text? {
  var after = copy before, tx = saved_state.fake_tx(user_id, Moment.epoch(), role.rank)
  make_edit(edit after)
  saved_state.run_rules(before, after, edit tx)
  tx.broken_rule.map(broken => "{broken.text()}")
}

fn raise_allowance(edit state: State, length_mm: Int) {
  _ = state.allowances.update("awa", allowance => { allowance.granted_mm += length_mm })
  state.reserve_mm -= length_mm
}

fn grant(edit state: State, length_mm: Int) {
  raise_allowance(edit state, length_mm)
  list_grant(edit state, "awa", "2", length_mm)
}

fn add_roll(edit state: State) {
  state.rolls.put("new", Roll { paper: "gloss", width_mm: 610, length_mm: 50 })
  state.reserve_mm += 50
}

test "no paper appears or vanishes" {
  rule = "no paper appears or vanishes"
  expect broken_by("kadi", :curator, state => state.reserve_mm += 1) == rule
  expect broken_by("kadi", :curator, state => state.allowances.remove("awa")) == rule
}

test "the reserve is never overspent" {
  expect broken_by("kadi", :curator, state => grant(edit state, 600)) is none
  expect broken_by("kadi", :curator, state => grant(edit state, 601))
    == "the reserve is never overspent"
}

test "a grant is final" {
  expect broken_by("kadi", :curator, state => state.grants.remove(("awa", "1")))
    == "a grant is final"
}

test "an exhibitor's grants add up to their allowance" {
  rule = "an exhibitor's grants add up to their allowance"
  expect broken_by("kadi", :curator, state => raise_allowance(edit state, each(50, -50))) == rule
  expect broken_by("kadi", :curator, state => list_grant(edit state, "awa", "2", 50)) == rule

  // The grant is listed with the wrong length or for the wrong person, or it's listed twice.
  (exhibitor, length_mm) = each(("awa", 49), ("awa", -50), ("seydou", 50))
  mislisted = broken_by("kadi", :curator, state => {
    raise_allowance(edit state, 50)
    list_grant(edit state, exhibitor, "2", length_mm)
  })

  doubled = broken_by("kadi", :curator, state => {
    grant(edit state, 50)
    list_grant(edit state, "awa", "3", 50)
  })

  expect mislisted == rule and doubled == rule
}

test "only a curator adds a roll or changes what's granted" {
  expect broken_by("kadi", :curator, add_roll) is none
  expect broken_by("moussa", :printer, add_roll)
    == "only a curator adds a roll or corrects its size"
  expect broken_by("moussa", :printer, state => grant(edit state, -1))
    == "only a curator changes what's granted"
}

test "a roll keeps its paper" {
  roll = Roll { paper: "gloss", width_mm: 610, length_mm: 1_000 }
  role = each(Role.photographer, :curator)
  expect broken_by("awa", role, state => state.rolls.put("roll", roll)) == "a roll keeps its paper"
}

fn set_width(edit state: State, width_mm: Side) {
  _ = state.rolls.update("roll", roll => { roll.width_mm = width_mm })
}

test "only a curator changes a roll's width" {
  width_mm: Side = each(609, 611)
  role = each(Role.photographer, :printer)
  expect broken_by("kadi", :curator, state => set_width(edit state, width_mm)) is none
  expect broken_by("awa", role, state => set_width(edit state, width_mm))
    == "only a curator adds a roll or corrects its size"
}

test "a roll is never made narrower than its unprinted rows" {
  var before = ordered_and_marked(:good, none)
  if each(false, true) { reprint(edit before, "row 2") }
  expect broken_by("kadi", :curator, state => set_width(edit state, 400), before) is none
  expect broken_by("kadi", :curator, state => set_width(edit state, 399), before)
    == "a roll is never made narrower than its unprinted rows"

  spoiled = ordered_and_marked(:awaiting_reprint, :shop)
  expect broken_by("kadi", :curator, state => set_width(edit state, 399), spoiled) is none
}

fn print(rank: Int, width_mm: Side = 200) -> Print {
  Print { rank, title: "", paper: "matte", width_mm, height_mm: 100, border_mm: 0 }
}

fn planned_row(prints: [Print] = [print(1), print(2)]) -> PlannedRow {
  var strip = Strip()
  for each_print in prints { strip.add(each_print, false) }
  PlannedRow { roll: "roll", strip }
}

// Saves an order of Awa's that has one row of two prints, 100 mm long.
fn order(edit state: State, charge_mm: Int = 100) {
  state.cut("row", planned_row(), "order")
  state.orders.put("order", Order { exhibitor: "awa", at: Moment.epoch(), charge_mm, left_out: [] })
  charge(edit state, charge_mm)
  state.reserve_mm -= 100
}

fn charge(edit state: State, length_mm: Int) {
  _ = state.allowances.update("awa", allowance => { allowance.charged_mm += length_mm })
  state.reserve_mm += length_mm
}

test "an order's charge is the length of its rows" {
  expect broken_by("awa", :photographer, state => order(edit state)) is none
  expect broken_by("awa", :photographer, state => order(edit state, each(99, 101)))
    == "an order's charge is the length of its rows"
}

const order_rule = "an order is placed by its exhibitor, and only changes as it's cancelled"

test "an allowance pays for its owner's orders alone" {
  expect broken_by("awa", :photographer, state => charge(edit state, 1))
    == "an allowance pays for its orders alone"
  expect broken_by("kadi", :curator, state => order(edit state)) == order_rule
}

const cut_rule = "a row is cut behind the others, and only moves to close up"

test "a row is cut behind the others, and only moves to close up" {
  broken = broken_by("awa", :photographer, state => {
    order(edit state)
    _ = state.rows.update("row", row => { row.start_mm += 1 })
  })

  expect broken == cut_rule

  owed = ordered_and_marked(:awaiting_reprint, :shop)
  expect broken_by("moussa", :printer, state => reprint(edit state, "before row"), owed) == cut_rule

  // Awa's row is swapped for another as long, or is put back behind a later one.
  changed = broken_by("kadi", :curator, state => {
    _ = state.rows.update("row", row => { row.strip = planned_row([print(1)]).strip })
  }, with_queue())

  swapped = broken_by("kadi", :curator, state => {
    move(edit state, "row", 100)
    move(edit state, "row 2", 0)
  }, with_queue())

  expect changed == cut_rule and swapped == cut_rule
}

fn mark(edit state: State, status: Status, cause: Cause?) {
  if not state.row("row").is_printed { state.mark_printed("row") }
  _ = state.rows.update("row", row => {
    row.status = status
    row.spoil = Spoil { note: "", recorded_by: "moussa", at: Moment.epoch(), cause }
  })
}

fn reprint(edit state: State, id: Str, cause: Cause? = :shop) {
  mark(edit state, :reprinted, cause)
  state.cut(id, planned_row(), "order", reprint_of: "row")
  state.reserve_mm -= 100
}

test "the reserve pays for reprints, once, when staff record them" {
  var before = festival()
  order(edit before)
  expect broken_by("moussa", :printer, state => reprint(edit state, "row 2"), before) is none
  expect broken_by("awa", :photographer, state => reprint(edit state, "row 2"), before)
    == "only staff record a printed or spoiled row"

  reprint(edit before, "row 2")
  expect broken_by("moussa", :printer, state => reprint(edit state, "row 3"), before)
    == "a row is reprinted once"
}

// Reprints Awa's row of 100 mm, in the same change as another edit.
fn broken_by_reprint_with(make_edit: fn(edit State), reserve_mm: Int = 600) -> Text? {
  var before = festival()
  order(edit before)
  before.reserve_mm = reserve_mm
  broken_by("kadi", :curator, state => {
    make_edit(edit state)
    reprint(edit state, "row 2")
  }, before)
}

test "a reprint can follow a negative grant, and can't take from an allowance in any other way" {
  expect broken_by_reprint_with(state => grant(edit state, -100)) is none
  expect broken_by_reprint_with(state => grant(edit state, 100))
    == "only a negative grant or a refund moves an allowance with a reprint"
  expect broken_by_reprint_with(state => charge(edit state, 100))
    == "an allowance pays for its orders alone"

  // The reprint is taken out of the allowance, with no grant or on top of one.
  rule = "an exhibitor's grants add up to their allowance"
  expect broken_by_reprint_with(state => raise_allowance(edit state, -100)) == rule
  expect broken_by_reprint_with(state => {
    grant(edit state, -50)
    raise_allowance(edit state, -100)
  }) == rule
}

test "a negative grant has to make up the reserve's shortfall before it pays for a reprint" {
  expect broken_by_reprint_with(state => grant(edit state, -200), reserve_mm: -100) is none
  expect broken_by_reprint_with(state => grant(edit state, -200), reserve_mm: -101)
    == "the reserve is never overspent"
}

fn ordered_and_marked(status: Status, cause: Cause?) -> State {
  var state = festival()
  order(edit state)
  if status is not :good { mark(edit state, status, cause) }
  state
}

const blame_rule = "a row is owed a reprint just when the shop is blamed"

test "a row that the photographer spoiled isn't reprinted until the shop takes the blame" {
  before = ordered_and_marked(each(Status.good, :spoiled_by_photographer), :photographer)
  expect broken_by("moussa", :printer, state => reprint(edit state, "row 2", :shop), before) is none

  cause = each(some(Cause.photographer), none)
  expect broken_by("moussa", :printer, state => reprint(edit state, "row 2", cause), before)
    == blame_rule
  expect broken_by("moussa", :printer, state => mark(edit state, :awaiting_reprint, cause), before)
    == blame_rule
}

test "the shop can't get out of a reprint that it owes" {
  (good, owed) = (ordered_and_marked(:good, none), ordered_and_marked(:awaiting_reprint, :shop))
  status = each(Status.good, :spoiled_by_photographer)
  expect broken_by("moussa", :printer, state => mark(edit state, status, :shop), good) == blame_rule
  expect broken_by("moussa", :printer, state => mark(edit state, status, :photographer), owed)
    == blame_rule
}

test "the blame for a row that's owed a reprint can't move to the photographer" {
  before = ordered_and_marked(:awaiting_reprint, :shop)
  expect broken_by("moussa", :printer, state => reprint(edit state, "row 2", :photographer), before)
    == blame_rule
}

test "a reprint that was owed before causes were saved can still be made" {
  before = ordered_and_marked(:awaiting_reprint, none)
  expect broken_by("moussa", :printer, state => reprint(edit state, "row 2", none), before) is none
}

// Marks Awa's row as reprinted, and cuts these rows for it.
fn broken_by_reprinting(rows: [List<Print>], for_order: Str = "order") -> Text? {
  var before = festival()
  order(edit before)
  broken_by("moussa", :printer, state => {
    mark(edit state, :reprinted, :shop)
    for at, prints in rows {
      state.cut("row {at + 2}", planned_row(prints), for_order, reprint_of: "row")
      state.reserve_mm -= 100
    }
  }, before)
}

test "a reprint has the spoiled row's prints, and belongs to its order" {
  (a, b) = (print(1), print(2))
  expect broken_by_reprinting([[b, a]]) is none
  expect broken_by_reprinting([[b], [a]]) is none

  rule = "a reprint has the spoiled row's prints, and belongs to its order"
  expect broken_by_reprinting([]) == rule
  expect broken_by_reprinting([[a]]) == rule
  expect broken_by_reprinting([[a, a]]) == rule
  expect broken_by_reprinting([[a, b], [b]]) == rule
  expect broken_by_reprinting([[a, b, print(3)]]) == rule
  expect broken_by_reprinting([[a, print(2, width_mm: 199)]]) == rule
  expect broken_by_reprinting([[a, b]], for_order: "another") == rule
}

test "the reserve pays for nothing but grants and reprints" {
  broken = broken_by("kadi", :curator, state => {
    _ = state.rolls.update("roll", roll => { roll.used_mm += 1 })
    state.reserve_mm -= 1
  })

  expect broken == "the reserve pays for grants and reprints"
}

test "a reprint can be made just if the reserve and a roll both cover it" {
  (reserve_mm, left_mm) = (each(99, 100), each(99, 100))
  var state = ordered_and_marked(:awaiting_reprint, :shop)
  state.reserve_mm = reserve_mm
  _ = state.rolls.update("roll", roll => { roll.length_mm = roll.used_mm + left_mm })
  row = state.rows.get("row") else panic("it was ordered")
  expect (state.plan_reprint(row) is none) == (reserve_mm < 100 or left_mm < 100)
}

test "only staff print, and a roll's queue is as long as its unprinted rows" {
  before = ordered_and_marked(:good, none)
  expect broken_by("moussa", :printer, state => state.mark_printed("row"), before) is none
  expect broken_by("awa", :photographer, state => state.mark_printed("row"), before)
    == "only staff record a printed or spoiled row"

  is_row_marked = each(true, false)
  broken = broken_by(
    "moussa",
    :printer,
    state => if is_row_marked {
      _ = state.rows.update("row", row => { row.is_printed = true })
    } else {
      _ = state.rolls.update("roll", roll => { roll.queued_mm = 0 })
    },
    before,
  )

  expect broken == "a roll's queue is as long as its unprinted rows"
}

const final_rule = "a row begins unprinted, and is final once it's printed"

test "a row begins unprinted, and is final once it's printed" {
  expect broken_by("awa", :curator, state => {
    order(edit state)
    state.mark_printed("row")
  }) == final_rule

  var before = ordered_and_marked(:good, none)
  before.mark_printed("row")
  expect broken_by("kadi", :curator, state => {
    _ = state.rows.update("row", row => { row.is_printed = false })
    _ = state.rolls.update("roll", roll => { roll.queued_mm = 100 })
  }, before) == final_rule

  expect broken_by("kadi", :curator, state => {
    _ = state.rows.update("row", row => { row.start_mm += 1 })
  }, before) == final_rule
}

test "what's used of a roll is the length of its rows" {
  var before = ordered_and_marked(:good, none)
  add_roll(edit before)
  broken = broken_by("kadi", :curator, state => {
    _ = state.rolls.update("new", roll => { roll.used_mm += 1 })
    _ = state.rolls.update("roll", roll => { roll.used_mm -= 1 })
  }, printed(before))

  expect broken == "what's used of a roll is the length of its rows"
}

fn printed(take state: State) -> State {
  state.mark_printed("row")
  state
}

// Awa's row has one of Seydou's behind it, and neither is printed.
fn with_queue() -> State {
  var state = ordered_and_marked(:good, none)
  state.cut("row 2", planned_row(), "seydou's")
  state.orders.put("seydou's", Order {
    exhibitor: "seydou",
    at: Moment.epoch(),
    charge_mm: 100,
    left_out: [],
  })

  state.allowances.put("seydou", Allowance { granted_mm: 100, charged_mm: 100 })
  state.reserve_mm -= 100
  state
}

fn move(edit state: State, id: Str, start_mm: Size) {
  _ = state.rows.update(id, row => { row.start_mm = start_mm })
}

// Takes one of Awa's rows off the end of what's used of the roll, and gives its length to the
// reserve.
fn remove(edit state: State, id: Str) {
  row = state.row(id)
  state.rows.remove(id)
  _ = state.rolls.update("roll", roll => {
    roll.queued_mm -= row.queued_mm()
    roll.used_mm -= 100
  })

  state.reserve_mm += 100
}

// `by` is who it's recorded as cancelled by, if anyone.
fn cancel(edit state: State, by: Text?, refund_mm: Int = 100) {
  remove(edit state, "row")
  charge(edit state, -refund_mm)
  _ = state.orders.update("order", order => {
    order.charge_mm -= refund_mm
    order.cancelled = by.map(recorded_by => Cancellation { recorded_by, at: Moment.epoch() })
  })
}

test "only its owner or a curator cancels an order, in their own name" {
  before = ordered_and_marked(:good, none)
  expect broken_by("awa", :photographer, state => cancel(edit state, "awa"), before) is none
  expect broken_by("kadi", :curator, state => cancel(edit state, "kadi"), before) is none
  expect broken_by("moussa", :printer, state => cancel(edit state, "moussa"), before)
    == "only its owner or a curator cancels an order"

  by = each(some("awa"), none)
  expect broken_by("kadi", :curator, state => cancel(edit state, by), before) == order_rule
}

test "an order is cancelled once, and is never removed or given away" {
  var before = ordered_and_marked(:good, none)
  cancel(edit before, "awa")
  broken = broken_by(
    "awa",
    :curator,
    state => match each(0..3) {
      0 => state.orders.remove("order")
      1 => {
        _ = state.orders.update("order", order => { order.exhibitor = "seydou" })
      }
      else => {
        _ = state.orders.update("order", order => {
          order.left_out.push(LeftOut { print: print(1), reason: :cancelled })
        })
      }
    },
    before,
  )

  expect broken == order_rule
}

test "a refund is the length of the rows that are withdrawn" {
  broken = broken_by(
    "awa",
    :photographer,
    state => cancel(edit state, "awa", each(0, 99)),
    ordered_and_marked(:good, none),
  )
  expect broken == "an order's charge is the length of its rows"
}

test "a printed row isn't withdrawn" {
  before = printed(ordered_and_marked(:good, none))
  expect broken_by("awa", :photographer, state => cancel(edit state, "awa"), before) == final_rule
}

test "an order only gains reprints, and only loses other rows, by cancelling" {
  rule = "an order only gains reprints, and only loses other rows, by cancelling"
  var before = ordered_and_marked(:good, none)
  expect broken_by("awa", :photographer, state => {
    cancel(edit state, "awa", refund_mm: 0)
    state.cut("row 2", planned_row(), "order")
    state.reserve_mm -= 100
  }, before) == rule

  reprint(edit before, "row 2")
  expect broken_by("awa", :photographer, state => {
    remove(edit state, "row 2")
    _ = state.orders.update("order", order => {
      order.cancelled = Cancellation { recorded_by: "awa", at: Moment.epoch() }
    })
  }, before) == rule
}

fn broken_by_closing_up(start_mm: Size) -> Text? {
  broken_by("awa", :photographer, state => {
    cancel(edit state, "awa")
    move(edit state, "row 2", start_mm)
  }, with_queue())
}

test "a roll's rows lie end to end, in the order that they were cut" {
  rule = "a roll's rows lie end to end, in the order that they were cut"
  expect broken_by_closing_up(0) is none
  expect broken_by_closing_up(each(1, 100)) == rule
  expect broken_by("kadi", :curator, state => move(edit state, "row 2", 99), with_queue()) == rule
}

// Seydou's row waits, and Awa's order has a row behind it.
fn with_row_waiting() -> State {
  var state = festival()
  state.cut("owed", planned_row(), "seydou's")
  state.mark_printed("owed")
  _ = state.rows.update("owed", row => {
    row.status = :awaiting_reprint
    row.spoil = Spoil { note: "", recorded_by: "moussa", at: Moment.epoch(), cause: :shop }
  })

  state.reserve_mm -= 100
  order(edit state)
  state
}

fn make_owed(edit state: State) {
  _ = state.rows.update("owed", row => { row.status = :reprinted })
  state.cut("row 2", planned_row(), "seydou's", reprint_of: "owed")
  state.reserve_mm -= 100
}

test "a photographer only sets a reprint off by cancelling, and none is made with an order" {
  expect broken_by("awa", :photographer, state => {
    cancel(edit state, "awa")
    make_owed(edit state)
  }, with_row_waiting()) is none

  expect broken_by("awa", :photographer, make_owed, with_row_waiting())
    == "only staff record a printed or spoiled row"

  expect broken_by("awa", :curator, state => {
    make_owed(edit state)
    state.cut("row 3", planned_row(), "new")
    state.orders.put("new", Order {
      exhibitor: "awa",
      at: Moment.epoch(),
      charge_mm: 100,
      left_out: [],
    })

    charge(edit state, 100)
    state.reserve_mm -= 100
  }, with_row_waiting()) == "only a negative grant or a refund moves an allowance with a reprint"
}
