// The stored data, and the rules that every change to it has to pass.
part state/specs, state/steps, lemmas/accounts

import server/saved_state { Tx }
import server/store
import ./access { Role }
import ./paper { Roll }
import ./planning { LeftOut, PlannedRow }
import ./strips { Print, Strip }

pub type Note = Text where it.size <= 1_000

// A member who has one of these is an exhibitor.
pub data Allowance { granted_mm: Int = 0, charged_mm: Int = 0 } where 0 <= charged_mm <= granted_mm

pub fn Allowance.left_mm(self) -> Int { @granted_mm - @charged_mm }

// An exhibitor's share, or extra length. A negative one corrects a mistake.
pub data Grant { length_mm: Int, note: Note, curator: Text, at: Moment }

pub data Cancellation { recorded_by: Text, at: Moment }

pub data Order {
  exhibitor: Text,
  at: Moment,
  charge_mm: Int,
  left_out: List<LeftOut>,
  cancelled: Cancellation? = none,
}

pub data OrderIndexes { exhibitor: store.Index<Text> }

pub OrderIndexes is store.Indexes<Text, Order> {
  fn add_keys(edit self, _id: Text, order: Order) { @exhibitor.add(order.exhibitor) }
}

// The last two are for a row that the print shop spoiled.
pub type Status = good | spoiled_by_photographer | awaiting_reprint | reprinted
pub type Cause = shop | photographer

// The latest report on a row. Its `cause` lets the rules tell that the shop has taken the blame.
// It's none in reports that were saved before causes were.
pub data Spoil { note: Note, recorded_by: Text, at: Moment, cause: Cause? = none }

// A strip in its place on a roll. `reprint_of` is the id of the spoiled row that it replaces.
pub data Row {
  order: Text,
  roll: Text,
  start_mm: Size,
  strip: Strip,
  reprint_of: Text? = none,
  status: Status = :good,
  spoil: Spoil? = none,
  is_printed: Bool = true,  // as a row that was saved before there was a queue may have been
} where is_printed or (status is :good and spoil is none)

fn Row.end_mm(self) -> Int { @start_mm + @strip.length_mm }

fn Row.charged_mm(self) -> Int {
  if @reprint_of is none { @strip.length_mm } else { 0 }
}

fn Row.queued_mm(self) -> Int {
  if @is_printed { 0 } else { @strip.length_mm }
}

pub fn Row.reprinted_mm(self) -> Int {
  if @reprint_of is none { 0 } else { @strip.length_mm }
}

// Whether the row's status is what its reports call for. A change may record a report and make the
// reprint at once, and so skip `awaiting_reprint`.
fn Row.follows_reports(self, was: Status, earlier_cause: Cause?) -> Bool {
  cause = @spoil?.cause
  match @status {
    :good => was is :good and @spoil is none
    :spoiled_by_photographer =>
      was is :good | :spoiled_by_photographer and cause != :shop and @spoil is not none
    :awaiting_reprint | :reprinted =>
      cause == :shop or (was is :awaiting_reprint and cause == earlier_cause)
  }
}

// Whether the two have the same prints in the same layout, for the same order and on the same roll.
fn Row.is_same_cut(self, other: Row) -> Bool {
  (@order, @roll, @reprint_of) == (other.order, other.roll, other.reprint_of)
    and @strip == other.strip
}

// Whether the row is on its prints' paper, and within the part of the roll that's counted as used.
fn Row.lies_on(self, roll: Roll) -> Bool {
  @strip.suits(roll) and @start_mm < @end_mm() <= roll.used_mm
}

pub data RowIndexes {
  order: store.Index<Text>,
  roll: store.Index<Text>,
  queue: store.Index<Text>,  // by roll, for the rows that aren't printed
  status: store.Index<Text>,
}

pub RowIndexes is store.Indexes<Text, Row> {
  fn add_keys(edit self, _id: Text, row: Row) {
    @order.add(row.order)
    @roll.add(row.roll)
    if not row.is_printed { @queue.add(row.roll) }
    @status.add(row.status.name)
  }
}

pub type State {
  pub rolls: store.Table<Text, Roll> = store.Table(),
  pub allowances: store.Table<Text, Allowance> = store.Table(),  // by exhibitor
  pub grants: store.Table<(Text, Text), Grant> = store.Table(),  // by exhibitor and id
  pub orders: store.Table<Text, Order, store.InMemory, OrderIndexes> = store.Table(),
  pub rows: store.Table<Text, Row, store.InMemory, RowIndexes> = store.Table(),

  // The paper on the rolls that isn't in anyone's allowance. It's negative if paper that had been
  // granted turned out not to be there.
  pub reserve_mm: Int = 0,
}

pub State is store.Tables

pub const database = saved_state.Database<State>.new()

// These two are for an id that the change has already come across.
pub fn State.roll(self, id: Str) -> Roll { @rolls.get(id) else panic("a roll is never removed") }
pub fn State.row(self, id: Str) -> Row { @rows.get(id) else panic("the row hasn't been withdrawn") }

// It's 0 for a roll that has no unprinted rows.
pub fn State.widest_queued_mm(self, roll: Str) -> Int {
  claim every id: Text {
    if @rows.row(id) is some(row) and row.roll == roll and not row.is_printed {
      row.strip.width_mm <= result
    }
  }

  var widest_mm = 0
  for entry in @rows.all_with_key(it => it.queue, roll) {
    invariant every id: Text {
      if @rows.row(id) is some(row) and row.roll == roll and not row.is_printed {
        _rest.rows_left().has(id) or row.strip.width_mm <= widest_mm
      }
    }

    widest_mm = max(widest_mm, entry.value().strip.width_mm)
  }

  widest_mm
}

// What would be cut if the printer asked for this row's reprint now.
pub fn State.plan_reprint(self, row: Row) -> List<PlannedRow>? {
  planning.plan_reprint(row.strip, @rolls.all().to_list(), @reserve_mm)
}

fn State.granted_mm(self, exhibitor: Text) -> Int { @allowances.get(exhibitor)?.granted_mm else 0 }

// Whether each exhibitor's `granted_mm` has moved by just the one grant that's added to their list.
// `totals_match` can't say this, since a grant's exhibitor is in its key.
inline fn are_grants_listed(before: State, after: State) -> Bool {
  each_is_paid = after.grants.all_changes(before.grants, ((exhibitor, _), _, grant) => {
    after.grants.count_under(exhibitor) == before.grants.count_under(exhibitor) + 1
      and grant?.length_mm == after.granted_mm(exhibitor) - before.granted_mm(exhibitor)
  })

  each_is_listed = after.allowances.all_changes(before.allowances, (exhibitor, _, _) => {
    after.granted_mm(exhibitor) == before.granted_mm(exhibitor)
      or after.grants.count_under(exhibitor) > before.grants.count_under(exhibitor)
  })

  each_is_paid and each_is_listed
}

fn are_charges_exact(before: State, after: State) -> Bool {
  after.rows.totals_match(
    before.rows,
    key: row => row.order,
    amount: row => row.charged_mm(),
    totals: after.orders,
    totals_before: before.orders,
    total: order => order.charge_mm,
  )
}

fn are_queues_exact(before: State, after: State) -> Bool {
  after.rows.totals_match(
    before.rows,
    key: row => row.roll,
    amount: row => row.queued_mm(),
    totals: after.rolls,
    totals_before: before.rolls,
    total: roll => roll.queued_mm,
  )
}

fn is_use_exact(before: State, after: State) -> Bool {
  after.rows.totals_match(
    before.rows,
    key: row => row.roll,
    amount: row => row.strip.length_mm,
    totals: after.rolls,
    totals_before: before.rolls,
    total: roll => roll.used_mm,
  )
}

fn reprinted_mm(before: State, after: State) -> i128 {
  after.rows.total_change(before.rows, row => row.reprinted_mm())
}

// Whether the rows that replace this one in its order have its prints, and no others.
fn State.is_replaced(self, id: Str, spoiled: Row) -> Bool {
  reprints =
    @rows.all_with_key(it => it.order, spoiled.order).values().filter(row => row.reprint_of == id)
  ranked_prints(reprints) == ranked_prints([spoiled])
}

fn ranked_prints(rows: [Row]) -> List<Print> {
  rows
    .flat_map(row => row.strip.placements.map(placed => placed.print))
    .sorted_by(print => print.rank)
}

fn State.is_newly_cancelled(self, before: State, order: Str) -> Bool {
  before.orders.get(order)?.cancelled is none and @orders.get(order)?.cancelled is not none
}

// Whether the rows on this roll lie end to end around this id, which a withdrawn row may have had.
fn State.is_joined_at(self, roll: Str, id: Str) -> Bool {
  earlier = @rows.all_with_key(it => it.roll, roll).before(id).reversed().limit(1).values()
  later = @rows.all_with_key(it => it.roll, roll).after(id).limit(1).values()
  from_mm = earlier.first().map(row => row.end_mm()) else 0
  to_mm = later.first()?.start_mm else @rolls.get(roll)?.used_mm
  row = @rows.get(id) else return to_mm == from_mm
  row.start_mm == from_mm and to_mm == row.end_mm()
}

pub State is saved_state.Stored {
  keeps_members = true

  fn rules(before: State, after: State, edit tx: Tx) {
    // A new table won't compile until it's listed here.
    State { rolls, allowances, grants, orders, rows, reserve_mm } = after

    // The accounts. Each total moves by as much as the rows that it adds up.
    stocked = rolls.total_change(before.rolls, roll => roll.left_mm())
    promised = allowances.total_change(before.allowances, allowance => allowance.left_mm())
    reserved = i128(reserve_mm) - i128(before.reserve_mm)
    paper_adds_up = tx.keeps_rule("no paper appears or vanishes", stocked == promised + reserved)
    proved require paper_adds_up

    grants_stay = tx.keeps_rule("a grant is final", grants.all_old_rows(before.grants, _ => false))
    proved require grants_stay

    are_listed = are_grants_listed(before, after)
    grants_add_up = tx.keeps_rule("an exhibitor's grants add up to their allowance", are_listed)
    proved require grants_add_up

    is_order_exact = are_charges_exact(before, after)
    charge_is_exact = tx.keeps_rule("an order's charge is the length of its rows", is_order_exact)
    proved require charge_is_exact

    is_allowance_exact = orders.totals_match(
      before.orders,
      key: order => order.exhibitor,
      amount: order => order.charge_mm,
      totals: allowances,
      totals_before: before.allowances,
      total: allowance => allowance.charged_mm,
    )
    only_orders_cost = tx.keeps_rule("an allowance pays for its orders alone", is_allowance_exact)
    proved require only_orders_cost

    is_own = orders.all_changes(before.orders, (_, was, now) => {
      order = now else return false
      earlier = was else return order.exhibitor == tx.user_id and order.cancelled is none
      (order.exhibitor, order.at) == (earlier.exhibitor, earlier.at)
        and earlier.cancelled is none
        and order.cancelled?.recorded_by == tx.user_id
    })

    orders_are_own = tx.keeps_rule(
      "an order is placed by its exhibitor, and only changes as it's cancelled",
      is_own,
    )
    proved require orders_are_own

    is_cancelled = rows.all_changes(before.rows, (_, was, now) => match (was, now) {
      (none, some(row)) => row.reprint_of is not none or not before.orders.has(row.order)
      (some(row), none) => row.reprint_of is none and after.is_newly_cancelled(before, row.order)
      else => true
    })

    only_cancelling_withdraws = tx.keeps_rule(
      "an order only gains reprints, and only loses other rows, by cancelling",
      is_cancelled,
    )
    proved require only_cancelling_withdraws

    // The reserve and reprints.
    reprinted = reprinted_mm(before, after)
    added = rolls.total_change(before.rolls, roll => roll.length_mm)
    granted = allowances.total_change(before.allowances, allowance => allowance.granted_mm)
    is_from_reserve = reserved == added - granted - reprinted
    reserve_pays = tx.keeps_rule("the reserve pays for grants and reprints", is_from_reserve)
    proved require reserve_pays

    is_covered = reserve_mm >= 0 or (granted <= 0 and reprinted <= 0)
    reserve_is_covered = tx.keeps_rule("the reserve is never overspent", is_covered)
    proved require reserve_is_covered

    // A negative grant can set reprints off, and so can cancelling. The first moves an allowance by
    // just the length that's listed, and the second only refunds.
    is_free = reprinted == 0 or allowances.all_changes(before.allowances, (exhibitor, was, now) => {
      (granted_mm, was_granted_mm) = (after.granted_mm(exhibitor), before.granted_mm(exhibitor))
      (charged_mm, was_charged_mm) = (now?.charged_mm else 0, was?.charged_mm else 0)
      (granted_mm < was_granted_mm and charged_mm == was_charged_mm)
        or (granted_mm == was_granted_mm and charged_mm < was_charged_mm)
    })

    reprints_are_free =
      tx.keeps_rule("only a negative grant or a refund moves an allowance with a reprint", is_free)
    proved require reprints_are_free

    is_owed = rows.all_changes(before.rows, (_, was, now) => {
      if was is some(earlier) { return earlier.status is not :reprinted }
      spoiled = now?.reprint_of else return true
      before.rows.get(spoiled) is some(row)
        and row.status is not :reprinted
        and rows.get(spoiled)?.status == :reprinted
    })

    reprints_are_single = tx.keeps_rule("a row is reprinted once", is_owed)
    proved require reprints_are_single

    is_blamed = rows.all_changes(
      before.rows,
      (_, was, now) => now is not some(row)
        or row.follows_reports(was?.status else :good, was?.spoil?.cause),
    )
    blame_decides = tx.keeps_rule("a row is owed a reprint just when the shop is blamed", is_blamed)
    proved require blame_decides

    is_whole = rows.all_changes(before.rows, (id, _, now) => {
      row = now else return true
      is_in_its_order = row.reprint_of is not some(spoiled) or rows.get(spoiled)?.order == row.order
      is_in_its_order and (row.status is not :reprinted or after.is_replaced(id, row))
    })

    tx.guard_rule("a reprint has the spoiled row's prints, and belongs to its order", is_whole)

    // Where rows lie.
    is_same_roll =
      rolls.all_changes(before.rolls, (_, was, now) => was is none or was?.paper == now?.paper)
    rolls_stay = tx.keeps_rule("a roll keeps its paper", is_same_roll)
    proved require rolls_stay

    is_wide_enough = rolls.all_changes(before.rolls, (id, was, now) => {
      (some(earlier), some(roll)) = (was, now) else return true
      roll.width_mm >= earlier.width_mm or roll.width_mm >= after.widest_queued_mm(id)
    })

    tx.guard_rule("a roll is never made narrower than its unprinted rows", is_wide_enough)

    is_queue_exact = are_queues_exact(before, after)
    queue_adds_up = tx.keeps_rule("a roll's queue is as long as its unprinted rows", is_queue_exact)
    proved require queue_adds_up

    is_final = rows.all_changes(before.rows, (_, was, now) => {
      earlier = was else return now?.is_printed != true
      not earlier.is_printed
        or (now is some(row)
          and row.is_printed
          and row.is_same_cut(earlier)
          and row.start_mm == earlier.start_mm)
    })

    printing_is_final =
      tx.keeps_rule("a row begins unprinted, and is final once it's printed", is_final)
    proved require printing_is_final

    is_as_cut = rows.all_changes(before.rows, (id, was, now) => {
      row = now else return true
      if was is some(earlier) {
        return row.is_same_cut(earlier) and row.start_mm <= earlier.start_mm
      }

      is_last = before.rows.all_with_key(it => it.roll, row.roll).after(id).count() == 0
      is_last and rolls.get(row.roll) is some(roll) and row.lies_on(roll)
    })

    tx.guard_rule("a row is cut behind the others, and only moves to close up", is_as_cut)

    is_used_exact = is_use_exact(before, after)
    used_adds_up = tx.keeps_rule("what's used of a roll is the length of its rows", is_used_exact)
    proved require used_adds_up

    // The queue and the cutting list go by ids, so this keeps them in roll order.
    is_in_order = rows.all_changes(before.rows, (id, was, now) => {
      was?.start_mm == now?.start_mm
        or ((now?.roll else was?.roll) is some(roll) and after.is_joined_at(roll, id))
    })

    tx.guard_rule("a roll's rows lie end to end, in the order that they were cut", is_in_order)

    // These cover all rows, including two that one change adds.
    if not tx.skips_proof {
      proved require if before.is_cut_cleanly() { after.is_cut_cleanly() }
      proved require if before.grants_add_up() { after.grants_add_up() }
      proved require if before.are_reprints_exact() { after.are_reprints_exact() }

      // Waiting reprints have first call. Testing this would plan each of them a second time.
      proved require after.has_no_more_paper(before) or after.has_no_reprint_due()
    }

    // Who may make the change. Routes refuse first, so these catch one that forgets to.
    is_printer = tx.role >= Role.printer.rank
    is_cancelling = not orders.all_old_rows(before.orders, _ => false)
    only_staff_record = rows.all_changes(before.rows, (_, was, now) => {
      (some(earlier), some(row)) = (was, now) else return true
      is_first_call = is_cancelling and earlier.status is :awaiting_reprint
      is_printer
        or ((row.is_printed, row.spoil) == (earlier.is_printed, earlier.spoil)
          and (row.status == earlier.status or is_first_call))
    })

    tx.guard_rule("only staff record a printed or spoiled row", only_staff_record)

    is_curator = tx.role >= Role.curator.rank
    only_owners_cancel =
      orders.all_old_rows(before.orders, order => is_curator or order.exhibitor == tx.user_id)
    tx.guard_rule("only its owner or a curator cancels an order", only_owners_cancel)

    only_curators_stock = rolls.all_changes(before.rolls, (_, was, now) => {
      is_curator or (was?.length_mm == now?.length_mm and was?.width_mm == now?.width_mm)
    })

    tx.guard_rule("only a curator adds a roll or corrects its size", only_curators_stock)

    only_curators_grant = allowances.all_changes(
      before.allowances,
      (_, was, now) => is_curator or was?.granted_mm == now?.granted_mm,
    )
    tx.guard_rule("only a curator changes what's granted", only_curators_grant)
  }
}
