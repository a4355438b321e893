// The rules on who may make a change. Routes refuse first, so these catch one that forgets to.
part of state

inline fn role_rules(before: State, after: State, edit tx: Tx) {
  (is_printer, is_curator) = (tx.role >= Role.printer.rank, tx.role >= Role.curator.rank)

  tx.guard_rule(
    "only staff record a printed or spoiled row",
    is_printer or records_nothing(before, after),
  )
  tx.guard_rule(
    "only its owner or a curator cancels an order",
    is_curator or only_changes_orders_of(before, after, tx.user_id),
  )
  tx.guard_rule(
    "only a curator adds a roll or corrects its size",
    is_curator or rolls_keep_their_size(before, after),
  )
  tx.guard_rule(
    "only a curator changes what's granted",
    is_curator or grants_nothing(before, after),
  )
}

// Whether no row is newly printed or spoiled. Cancelling may set off a waiting row's reprint, and
// so change its status.
inline fn records_nothing(before: State, after: State) -> Bool {
  is_cancelling = not after.orders.all_old_rows(before.orders, _ => false)
  after.rows.all_changes(before.rows, (_, was, now) => {
    (some(earlier), some(row)) = (was, now) else return true
    is_first_call = is_cancelling and earlier.status is :awaiting_reprint
    (row.is_printed, row.spoil) == (earlier.is_printed, earlier.spoil)
      and (row.status == earlier.status or is_first_call)
  })
}

// Whether each order that was already there and has changed is this user's.
inline fn only_changes_orders_of(before: State, after: State, user_id: Str) -> Bool {
  after.orders.all_old_rows(before.orders, order => order.exhibitor == user_id)
}

inline fn rolls_keep_their_size(before: State, after: State) -> Bool {
  after.rolls.all_changes(before.rolls, (_, was, now) => {
    was?.length_mm == now?.length_mm and was?.width_mm == now?.width_mm
  })
}

inline fn grants_nothing(before: State, after: State) -> Bool {
  after.allowances.all_changes(
    before.allowances,
    (_, was, now) => was?.granted_mm == now?.granted_mm,
  )
}
