// Cancelling what hasn't been printed of an order.
part of orders

fn cancel(caller: SignedIn<Text>, request: Request, id: Str) -> Response {
  database.write(request, caller, (state, tx) => {
    http.json_of(200, cancel_for(caller, edit state, edit tx, id))
  })
}

fn cancel_for(caller: SignedIn<Text>, edit state: State, edit tx: Tx, id: Str) -> OrderView {
  access.check_may_cancel(caller, error.found(state.orders.get(id)).exhibitor)
  withdraw_order(edit state, id, Cancellation { recorded_by: tx.user_id, at: tx.now })

  // These may be others' rows, so they aren't shown.
  _ = reprints.make_waiting(edit state, edit tx)
  view(state, id)
}

// A reprint is owed whatever becomes of its order.
fn is_cancellable(row: Row, order_id: Str) -> Bool {
  row.order == order_id and not row.is_printed and row.reprint_of is none
}

fn withdraw_order(edit state: State, id: Str, cancelled: Cancellation) {
  rows = state.rows.all_with_key(it => it.order, id).values().filter(row => is_cancellable(row, id))
  if rows.is_empty() {
    fail error.conflict("the order has no unprinted row but reprints", code: "nothing_to_cancel")
  }

  for roll in Set.of(rows.map(row => row.roll)) { withdraw_from_roll(edit state, roll, id) }

  var order = state.orders.get(id) else panic("an order is never removed")
  order.left_out.sort_by(left_out => left_out.print.rank)
  order.cancelled = cancelled
  state.orders.put(id, order)
}

// Takes the order's rows out of this roll's queue, and closes up the rest.
fn withdraw_from_roll(edit state: State, roll_id: Str, order_id: Str) {
  var end_mm = state.roll(roll_id).printed_mm()
  for id in state.rows.all_with_key(it => it.queue, roll_id).keys() {
    var row = state.row(id)
    if is_cancellable(row, order_id) {
      withdraw_row(edit state, id)
      continue
    }

    if row.start_mm != end_mm {
      row.start_mm = end_mm
      state.rows.put(id, row)
    }

    end_mm += row.strip.length_mm
  }

  if end_mm != state.roll(roll_id).used_mm { panic("a queue ends where the used paper does") }
}

// The row's length goes back to its roll and to its owner, and its prints are left out.
fn withdraw_row(edit state: State, id: Str) {
  row = state.row(id)
  state.rows.remove(id)

  var roll = state.roll(row.roll)
  roll.queued_mm -= row.strip.length_mm
  roll.used_mm -= row.strip.length_mm
  state.rolls.put(row.roll, roll)

  charge(edit state, row.order, -row.strip.length_mm)
  var order = state.orders.get(row.order) else panic("an order is never removed")
  order.left_out += row.strip.placements.map(it => LeftOut { print: it.print, reason: :cancelled })
  state.orders.put(row.order, order)
}
