// The rules on the reserve, and on the reprints that it pays for.
part of state

inline fn reprint_rules(before: State, after: State, edit tx: Tx) {
  reprinted = reprinted_mm(before, after)
  added = after.rolls.total_change(before.rolls, roll => roll.length_mm)
  granted = after.allowances.total_change(before.allowances, allowance => allowance.granted_mm)

  var is_kept = tx.keeps_rule(
    "the reserve pays for grants and reprints",
    reserved_mm(before, after) == added - granted - reprinted,
  )
  proved require is_kept

  is_kept = tx.keeps_rule(
    "the reserve is never overspent",
    after.reserve_mm >= 0 or (granted <= 0 and reprinted <= 0),
  )
  proved require is_kept

  is_kept = tx.keeps_rule(
    "only a negative grant or a refund moves an allowance with a reprint",
    reprinted == 0 or only_takes_back_or_refunds(before, after),
  )
  proved require is_kept

  is_kept = tx.keeps_rule("a row is reprinted once", are_reprints_single(before, after))
  proved require is_kept

  is_kept = tx.keeps_rule(
    "a row is owed a reprint just when the shop is blamed",
    statuses_follow_reports(before, after),
  )
  proved require is_kept

  tx.guard_rule(
    "a reprint has the spoiled row's prints, and belongs to its order",
    are_reprints_whole(before, after),
  )
}

fn reprinted_mm(before: State, after: State) -> i128 {
  after.rows.total_change(before.rows, row => row.reprinted_mm())
}

// A negative grant can set reprints off, and so can cancelling. The first moves an allowance by
// just the length that's listed, and the second only refunds.
inline fn only_takes_back_or_refunds(before: State, after: State) -> Bool {
  after.allowances.all_changes(before.allowances, (exhibitor, was, now) => {
    (granted_mm, was_granted_mm) = (after.granted_mm(exhibitor), before.granted_mm(exhibitor))
    (charged_mm, was_charged_mm) = (now?.charged_mm else 0, was?.charged_mm else 0)
    (granted_mm < was_granted_mm and charged_mm == was_charged_mm)
      or (granted_mm == was_granted_mm and charged_mm < was_charged_mm)
  })
}

inline fn are_reprints_single(before: State, after: State) -> Bool {
  after.rows.all_changes(before.rows, (_, was, now) => {
    if was is some(earlier) { return earlier.status is not :reprinted }
    spoiled = now?.reprint_of else return true
    before.rows.get(spoiled) is some(row)
      and row.status is not :reprinted
      and after.rows.get(spoiled)?.status == :reprinted
  })
}

inline fn statuses_follow_reports(before: State, after: State) -> Bool {
  after.rows.all_changes(before.rows, (_, was, now) => {
    now is not some(row) or row.follows_reports(was?.status else :good, was?.spoil?.cause)
  })
}

// Whether the row's status is what its reports call for. A change may record a report and make the
// reprint at once, and so skip `awaiting_reprint`.
fn Row.follows_reports(self, was: Status, earlier_cause: Cause?) -> Bool {
  cause = @spoil?.cause
  match @status {
    :good => was is :good and @spoil is none
    :spoiled_by_photographer =>
      was is :good | :spoiled_by_photographer and cause != :shop and @spoil is not none
    :awaiting_reprint | :reprinted =>
      cause == :shop or (was is :awaiting_reprint and cause == earlier_cause)
  }
}

inline fn are_reprints_whole(before: State, after: State) -> Bool {
  after.rows.all_changes(before.rows, (id, _, now) => {
    row = now else return true
    is_in_its_order =
      row.reprint_of is not some(spoiled) or after.rows.get(spoiled)?.order == row.order
    is_in_its_order and (row.status is not :reprinted or after.is_replaced(id, row))
  })
}

// Whether the rows that replace this one in its order have its prints, and no others.
fn State.is_replaced(self, id: Str, spoiled: Row) -> Bool {
  reprints =
    @rows.all_with_key(it => it.order, spoiled.order).values().filter(row => row.reprint_of == id)
  ranked_prints(reprints) == ranked_prints([spoiled])
}

fn ranked_prints(rows: [Row]) -> List<Print> {
  rows
    .flat_map(row => row.strip.placements.map(placed => placed.print))
    .sorted_by(print => print.rank)
}
