// The stored data. state/rules.stet has the rules that every change to it has to pass.
part state/steps, state/specs, lemmas/accounts
part state/rules, state/account_rules, state/reprint_rules, state/roll_rules, state/role_rules

import server/saved_state { Tx }
import server/store
import ./access { Role }
import ./paper { Roll }
import ./planning { LeftOut, PlannedRow }
import ./strips { Print, Strip }

pub type Note = Text where it.size <= 1_000

// A member who has one of these is an exhibitor.
pub data Allowance { granted_mm: Int = 0, charged_mm: Int = 0 } where 0 <= charged_mm <= granted_mm

pub fn Allowance.left_mm(self) -> Int { @granted_mm - @charged_mm }

// An exhibitor's share, or extra length. A negative one corrects a mistake.
pub data Grant { length_mm: Int, note: Note, curator: Text, at: Moment }

pub data Cancellation { recorded_by: Text, at: Moment }

pub data Order {
  exhibitor: Text,
  at: Moment,
  charge_mm: Int,
  left_out: List<LeftOut>,
  cancelled: Cancellation? = none,
}

pub data OrderIndexes { exhibitor: store.Index<Text> }

pub OrderIndexes is store.Indexes<Text, Order> {
  fn add_keys(edit self, _id: Text, order: Order) { @exhibitor.add(order.exhibitor) }
}

// The last two are for a row that the print shop spoiled.
pub type Status = good | spoiled_by_photographer | awaiting_reprint | reprinted
pub type Cause = shop | photographer

// The latest report on a row. Its `cause` lets the rules tell that the shop has taken the blame.
// It's none in reports that were saved before causes were.
pub data Spoil { note: Note, recorded_by: Text, at: Moment, cause: Cause? = none }

// A strip in its place on a roll. `reprint_of` is the id of the spoiled row that it replaces.
pub data Row {
  order: Text,
  roll: Text,
  start_mm: Size,
  strip: Strip,
  reprint_of: Text? = none,
  status: Status = :good,
  spoil: Spoil? = none,
  is_printed: Bool = true,  // as a row that was saved before there was a queue may have been
} where is_printed or (status is :good and spoil is none)

fn Row.end_mm(self) -> Int { @start_mm + @strip.length_mm }

fn Row.charged_mm(self) -> Int {
  if @reprint_of is none { @strip.length_mm } else { 0 }
}

fn Row.queued_mm(self) -> Int {
  if @is_printed { 0 } else { @strip.length_mm }
}

pub fn Row.reprinted_mm(self) -> Int {
  if @reprint_of is none { 0 } else { @strip.length_mm }
}

// Whether the row is on its prints' paper, and within the part of the roll that's counted as used.
fn Row.lies_on(self, roll: Roll) -> Bool {
  @strip.suits(roll) and @start_mm < @end_mm() <= roll.used_mm
}

pub data RowIndexes {
  order: store.Index<Text>,
  roll: store.Index<Text>,
  queue: store.Index<Text>,  // by roll, for the rows that aren't printed
  status: store.Index<Text>,
}

pub RowIndexes is store.Indexes<Text, Row> {
  fn add_keys(edit self, _id: Text, row: Row) {
    @order.add(row.order)
    @roll.add(row.roll)
    if not row.is_printed { @queue.add(row.roll) }
    @status.add(row.status.name)
  }
}

pub type State {
  pub rolls: store.Table<Text, Roll> = store.Table(),
  pub allowances: store.Table<Text, Allowance> = store.Table(),  // by exhibitor
  pub grants: store.Table<(Text, Text), Grant> = store.Table(),  // by exhibitor and id
  pub orders: store.Table<Text, Order, store.InMemory, OrderIndexes> = store.Table(),
  pub rows: store.Table<Text, Row, store.InMemory, RowIndexes> = store.Table(),

  // The paper on the rolls that isn't in anyone's allowance. It's negative if paper that had been
  // granted turned out not to be there.
  pub reserve_mm: Int = 0,
}

pub State is store.Tables

pub const database = saved_state.Database<State>.new()

// These three are for an id that the change has already come across.
pub fn State.roll(self, id: Str) -> Roll { @rolls.get(id) else panic("a roll is never removed") }
pub fn State.row(self, id: Str) -> Row { @rows.get(id) else panic("the row hasn't been withdrawn") }

pub fn State.order(self, id: Str) -> Order {
  @orders.get(id) else panic("an order is never removed")
}

// It's 0 for a roll that has no unprinted rows.
pub fn State.widest_queued_mm(self, roll: Str) -> Int {
  claim every id: Text {
    if @rows.row(id) is some(row) and row.roll == roll and not row.is_printed {
      row.strip.width_mm <= result
    }
  }

  var widest_mm = 0
  for entry in @rows.all_with_key(it => it.queue, roll) {
    invariant every id: Text {
      if @rows.row(id) is some(row) and row.roll == roll and not row.is_printed {
        _rest.rows_left().has(id) or row.strip.width_mm <= widest_mm
      }
    }

    widest_mm = max(widest_mm, entry.value().strip.width_mm)
  }

  widest_mm
}

// What would be cut if the printer asked for this row's reprint now.
pub fn State.plan_reprint(self, row: Row) -> List<PlannedRow>? {
  planning.plan_reprint(row.strip, @rolls.all().to_list(), @reserve_mm)
}

fn State.granted_mm(self, exhibitor: Text) -> Int { @allowances.get(exhibitor)?.granted_mm else 0 }
