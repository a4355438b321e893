// Cancelling what hasn't been printed of an order.
part of orders

fn cancel(caller: SignedIn<Text>, request: Request, id: Str) -> Response {
  database.write(request, caller, (state, tx) => {
    http.json_of(200, cancel_for(caller, edit state, edit tx, id))
  })
}

fn cancel_for(caller: SignedIn<Text>, edit state: State, edit tx: Tx, id: Str) -> OrderView {
  access.check_may_cancel(caller, error.found(state.orders.get(id)).exhibitor)
  withdraw_order(edit state, id, Cancellation { recorded_by: tx.user_id, at: tx.now })

  // These may be others' rows, so they aren't shown.
  _ = reprints.make_waiting(edit state, edit tx)
  proof accounts_lemma(old state, state)
  view(state, id)
}

// A reprint is owed whatever becomes of its order.
fn is_cancellable(row: Row, order_id: Str) -> Bool {
  row.order == order_id and not row.is_printed and row.reprint_of is none
}

fn rolls_to_cancel_on(state: State, order_id: Str) -> List<Text> {
  claim every id: Text {
    if state.rows.row(id) is some(row) and is_cancellable(row, order_id) { result.has(row.roll) }
  }

  var rolls = List<Text>()
  entries = state.rows.all_with_key(it => it.order, order_id).to_list()
  for done, (_, row) in entries {
    invariant every (_, seen) in entries[..done] {
      if is_cancellable(seen, order_id) { rolls.has(seen.roll) }
    }

    if is_cancellable(row, order_id) { rolls.push_unique(row.roll) }
  }

  rolls
}

fn withdraw_order(edit state: State, id: Str, cancelled: Cancellation) {
  proved require state.orders.row(id) is not none
  claim if succeeds { only_withdraws(old state, state, id) }
  claim if succeeds { only_refunds(old state, state, id) }
  claim if succeeds { keeps_every_print(old state, state, id) }
  claim if succeeds { state.keeps_accounts(old state) }
  claim if succeeds and (old state).is_cut_cleanly() { state.is_cut_cleanly() }
  claim if succeeds and (old state).are_reprints_exact() { state.are_reprints_exact() }
  claim if succeeds { state.orders.row(id)?.cancelled == cancelled }
  claim if succeeds { (old state).orders.row(id)?.cancelled is none }

  // Nothing is left that could be withdrawn.
  claim if succeeds {
    every row_id: Text {
      if state.rows.row(row_id) is some(row) and row.order == id {
        row.is_printed or row.reprint_of is not none
      }
    }
  }

  // An order that's cancelled has no such rolls, but a proof of the rules starts from any rows.
  rolls = rolls_to_cancel_on(state, id)
  if rolls.is_empty() or state.orders.get(id)?.cancelled is not none {
    fail error.conflict("the order has no unprinted row but reprints", code: "nothing_to_cancel")
  }

  for done, roll in rolls {
    invariant only_withdraws(old state, state, id)
    invariant only_refunds(old state, state, id)
    invariant keeps_every_print(old state, state, id)
    invariant state.keeps_accounts(old state)
    invariant if (old state).is_cut_cleanly() { state.is_cut_cleanly() }
    invariant if (old state).are_reprints_exact() { state.are_reprints_exact() }
    invariant every row_id: Text {
      if state.rows.row(row_id) is some(row) and is_cancellable(row, id) {
        rolls[done..].has(row.roll)
      }
    }

    withdraw_from_roll(edit state, roll, id)
  }

  var order = state.order(id)
  order.left_out.sort_by(left_out => left_out.print.rank)
  order.cancelled = cancelled
  state.orders.put(id, order)
}

// Takes the order's rows out of this roll's queue, and closes up the rest.
fn withdraw_from_roll(edit state: State, roll_id: Str, order_id: Str) {
  proved require state.orders.row(order_id) is not none
  claim only_withdraws(old state, state, order_id)
  claim only_refunds(old state, state, order_id)
  claim keeps_every_print(old state, state, order_id)
  claim state.keeps_accounts(old state)
  claim if (old state).is_cut_cleanly() { state.is_cut_cleanly() }
  claim if (old state).are_reprints_exact() { state.are_reprints_exact() }
  claim every id: Text {
    if state.rows.row(id) is some(row) and row.roll == roll_id { not is_cancellable(row, order_id) }
  }

  var end_mm = state.roll(roll_id).printed_mm()
  spec printed_mm = end_mm
  queue = state.rows.all_with_key(it => it.queue, roll_id).keys()
  for done, id in queue {
    invariant only_withdraws(old state, state, order_id)
    invariant only_refunds(old state, state, order_id)
    invariant keeps_every_print(old state, state, order_id)
    invariant state.keeps_accounts(old state)
    invariant every other: Text {
      other == roll_id or state.rolls.row(other) == (old state).rolls.row(other)
    }

    invariant every other: Text {
      queue[..done].has(other) or state.rows.row(other) == (old state).rows.row(other)
    }

    invariant if (old state).are_reprints_exact() { state.are_reprints_exact() }
    invariant end_mm >= printed_mm
    invariant every at in 0..done {
      if state.rows.row(queue[at]) is some(row) {
        not is_cancellable(row, order_id)
          and printed_mm <= row.start_mm
          and row.start_mm + row.strip.length_mm <= end_mm
      }
    }

    invariant every later in 0..done {
      every earlier in 0..later {
        if state.rows.row(queue[earlier]) is some(a) and state.rows.row(queue[later]) is some(b) {
          a.start_mm + a.strip.length_mm <= b.start_mm
        }
      }
    }

    var row = state.row(id)
    if is_cancellable(row, order_id) {
      withdraw_row(edit state, id)
      continue
    }

    if row.start_mm != end_mm {
      row.start_mm = end_mm
      state.rows.put(id, row)
    }

    end_mm += row.strip.length_mm
  }

  if end_mm != state.roll(roll_id).used_mm { panic("a queue ends where the used paper does") }
}

// The row's length goes back to its roll and to its owner, and its prints are left out.
fn withdraw_row(edit state: State, id: Str) {
  row = state.row(id)
  state.rows.remove(id)

  var roll = state.roll(row.roll)
  roll.queued_mm -= row.strip.length_mm
  roll.used_mm -= row.strip.length_mm
  state.rolls.put(row.roll, roll)

  charge(edit state, row.order, -row.strip.length_mm)
  var order = state.order(row.order)
  order.left_out += row.strip.placements.map(it => LeftOut { print: it.print, reason: :cancelled })
  state.orders.put(row.order, order)
}

// Whether just this order's unprinted rows are gone, and none of those was a reprint. Of the other
// rows, only the start of an unprinted one has changed.
spec fn only_withdraws(before: State, after: State, order_id: Text) -> Bool {
  every id: Text {
    match (before.rows.row(id), after.rows.row(id)) {
      (some(was), some(now)) =>
        now == was or (not was.is_printed and now == Row { ..was, start_mm: now.start_mm })
      (some(was), none) => was.order == order_id and not was.is_printed and was.reprint_of is none
      (none, now) => now is none
    }
  }
}

// Whether the order's charge and its owner's have fallen by the length of the rows that are gone,
// and no other order or allowance has changed. Nor has the reserve, or what's printed of any roll.
spec fn only_refunds(before: State, after: State, order_id: Text) -> Bool {
  added_mm = after.rows.sum_change(before.rows, row => row.strip.length_mm) else return false
  was = before.orders.row(order_id) else return false
  now = after.orders.row(order_id) else return false
  order_is_refunded = added_mm <= 0
    and now.charge_mm == was.charge_mm + added_mm
    and (now.exhibitor, now.at) == (was.exhibitor, was.at)
    and after.orders.differs_only_at(before.orders, order_id)

  owner_is_refunded = every exhibitor: Text {
    match (before.allowances.row(exhibitor), after.allowances.row(exhibitor)) {
      (some(earlier), some(later)) => later.granted_mm == earlier.granted_mm
        and later.charged_mm
          == earlier.charged_mm + (if exhibitor == was.exhibitor { added_mm } else { 0 })
      (earlier, later) => earlier is none and later is none
    }
  }

  rolls_stay = every id: Text {
    match (before.rolls.row(id), after.rolls.row(id)) {
      (some(earlier), some(later)) => (
        later.paper,
        later.width_mm,
        later.length_mm,
        later.printed_mm(),
      ) == (earlier.paper, earlier.width_mm, earlier.length_mm, earlier.printed_mm())
      (earlier, later) => earlier is none and later is none
    }
  }

  order_is_refunded and owner_is_refunded and rolls_stay and after.reserve_mm == before.reserve_mm
}

// Whether each print that has left the order's rows has joined those that are left out, once.
spec fn keeps_every_print(before: State, after: State, order_id: Text) -> Bool {
  every print: Print {
    after.copies_cut(order_id, print) + copies_left_out(after, order_id, print)
      == before.copies_cut(order_id, print) + copies_left_out(before, order_id, print)
  }
}

spec fn copies_left_out(state: State, order_id: Text, print: Print) -> Int {
  order = state.orders.row(order_id) else return 0
  order.left_out.count(left_out => left_out.print == print)
}
