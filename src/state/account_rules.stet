// The rules on the accounts. Each total moves by as much as the rows that it adds up.
part of state

inline fn account_rules(before: State, after: State, edit tx: Tx) {
  var is_kept = tx.keeps_rule("no paper appears or vanishes", is_paper_conserved(before, after))
  proved require is_kept

  is_kept = tx.keeps_rule("a grant is final", after.grants.all_old_rows(before.grants, _ => false))
  proved require is_kept

  is_kept = tx.keeps_rule(
    "an exhibitor's grants add up to their allowance",
    are_grants_listed(before, after),
  )
  proved require is_kept

  is_kept =
    tx.keeps_rule("an order's charge is the length of its rows", charge_totals_match(before, after))
  proved require is_kept

  is_kept = tx.keeps_rule("an allowance pays for its orders alone", only_orders_cost(before, after))
  proved require is_kept

  is_kept = tx.keeps_rule(
    "an order is placed by its exhibitor, and only changes as it's cancelled",
    is_placed_or_cancelled_by(before, after, tx.user_id),
  )
  proved require is_kept

  is_kept = tx.keeps_rule(
    "an order only gains reprints, and only loses other rows, by cancelling",
    orders_keep_their_rows(before, after),
  )
  proved require is_kept
}

inline fn is_paper_conserved(before: State, after: State) -> Bool {
  stocked = after.rolls.total_change(before.rolls, roll => roll.left_mm())
  promised = after.allowances.total_change(before.allowances, allowance => allowance.left_mm())
  stocked == promised + reserved_mm(before, after)
}

inline fn reserved_mm(before: State, after: State) -> i128 {
  i128(after.reserve_mm) - i128(before.reserve_mm)
}

// Whether each exhibitor's `granted_mm` has moved by just the one grant that's added to their list.
// `totals_match` can't say this, since a grant's exhibitor is in its key.
inline fn are_grants_listed(before: State, after: State) -> Bool {
  each_is_paid = after.grants.all_changes(before.grants, ((exhibitor, _), _, grant) => {
    after.grants.count_under(exhibitor) == before.grants.count_under(exhibitor) + 1
      and grant?.length_mm == after.granted_mm(exhibitor) - before.granted_mm(exhibitor)
  })

  each_is_listed = after.allowances.all_changes(before.allowances, (exhibitor, _, _) => {
    after.granted_mm(exhibitor) == before.granted_mm(exhibitor)
      or after.grants.count_under(exhibitor) > before.grants.count_under(exhibitor)
  })

  each_is_paid and each_is_listed
}

fn charge_totals_match(before: State, after: State) -> Bool {
  after.rows.totals_match(
    before.rows,
    key: row => row.order,
    amount: row => row.charged_mm(),
    totals: after.orders,
    totals_before: before.orders,
    total: order => order.charge_mm,
  )
}

inline fn only_orders_cost(before: State, after: State) -> Bool {
  after.orders.totals_match(
    before.orders,
    key: order => order.exhibitor,
    amount: order => order.charge_mm,
    totals: after.allowances,
    totals_before: before.allowances,
    total: allowance => allowance.charged_mm,
  )
}

// Whether each order that has changed was just placed or just cancelled, in this user's name.
inline fn is_placed_or_cancelled_by(before: State, after: State, user_id: Str) -> Bool {
  after.orders.all_changes(before.orders, (_, was, now) => {
    order = now else return false
    earlier = was else return order.exhibitor == user_id and order.cancelled is none
    (order.exhibitor, order.at) == (earlier.exhibitor, earlier.at)
      and earlier.cancelled is none
      and order.cancelled?.recorded_by == user_id
  })
}

inline fn orders_keep_their_rows(before: State, after: State) -> Bool {
  after.rows.all_changes(before.rows, (_, was, now) => match (was, now) {
    (none, some(row)) => row.reprint_of is not none or not before.orders.has(row.order)
    (some(row), none) => row.reprint_of is none and after.is_newly_cancelled(before, row.order)
    else => true
  })
}

fn State.is_newly_cancelled(self, before: State, order: Str) -> Bool {
  before.orders.get(order)?.cancelled is none and @orders.get(order)?.cancelled is not none
}
