// The rules on rolls, and on where their rows lie.
part of state

inline fn roll_rules(before: State, after: State, edit tx: Tx) {
  var is_kept = tx.keeps_rule("a roll keeps its paper", rolls_keep_their_paper(before, after))
  proved require is_kept

  tx.guard_rule(
    "a roll is never made narrower than its unprinted rows",
    rolls_stay_wide_enough(before, after),
  )

  is_kept = tx.keeps_rule(
    "a roll's queue is as long as its unprinted rows",
    queue_totals_match(before, after),
  )
  proved require is_kept

  is_kept = tx.keeps_rule(
    "a row begins unprinted, and is final once it's printed",
    is_printing_final(before, after),
  )
  proved require is_kept

  tx.guard_rule(
    "a row is cut behind the others, and only moves to close up",
    rows_stay_as_cut(before, after),
  )

  is_kept = tx.keeps_rule(
    "what's used of a roll is the length of its rows",
    use_totals_match(before, after),
  )
  proved require is_kept

  tx.guard_rule(
    "a roll's rows lie end to end, in the order that they were cut",
    rows_lie_in_order(before, after),
  )
}

inline fn rolls_keep_their_paper(before: State, after: State) -> Bool {
  after.rolls.all_changes(before.rolls, (_, was, now) => was is none or was?.paper == now?.paper)
}

inline fn rolls_stay_wide_enough(before: State, after: State) -> Bool {
  after.rolls.all_changes(before.rolls, (id, was, now) => {
    (some(earlier), some(roll)) = (was, now) else return true
    roll.width_mm >= earlier.width_mm or roll.width_mm >= after.widest_queued_mm(id)
  })
}

fn queue_totals_match(before: State, after: State) -> Bool {
  after.rows.totals_match(
    before.rows,
    key: row => row.roll,
    amount: row => row.queued_mm(),
    totals: after.rolls,
    totals_before: before.rolls,
    total: roll => roll.queued_mm,
  )
}

inline fn is_printing_final(before: State, after: State) -> Bool {
  after.rows.all_changes(before.rows, (_, was, now) => {
    earlier = was else return now?.is_printed != true
    not earlier.is_printed
      or (now is some(row)
        and row.is_printed
        and row.is_same_cut(earlier)
        and row.start_mm == earlier.start_mm)
  })
}

inline fn rows_stay_as_cut(before: State, after: State) -> Bool {
  after.rows.all_changes(before.rows, (id, was, now) => {
    row = now else return true
    if was is some(earlier) {
      return row.is_same_cut(earlier) and row.start_mm <= earlier.start_mm
    }

    is_last = before.rows.all_with_key(it => it.roll, row.roll).after(id).count() == 0
    is_last and after.rolls.get(row.roll) is some(roll) and row.lies_on(roll)
  })
}

// Whether the two have the same prints in the same layout, for the same order and on the same roll.
fn Row.is_same_cut(self, other: Row) -> Bool {
  (@order, @roll, @reprint_of) == (other.order, other.roll, other.reprint_of)
    and @strip == other.strip
}

fn use_totals_match(before: State, after: State) -> Bool {
  after.rows.totals_match(
    before.rows,
    key: row => row.roll,
    amount: row => row.strip.length_mm,
    totals: after.rolls,
    totals_before: before.rolls,
    total: roll => roll.used_mm,
  )
}

// The queue and the cutting list go by ids, so this keeps them in roll order.
inline fn rows_lie_in_order(before: State, after: State) -> Bool {
  after.rows.all_changes(before.rows, (id, was, now) => {
    was?.start_mm == now?.start_mm
      or ((now?.roll else was?.roll) is some(roll) and after.is_joined_at(roll, id))
  })
}

// Whether the rows on this roll lie end to end around this id, which a withdrawn row may have had.
fn State.is_joined_at(self, roll: Str, id: Str) -> Bool {
  earlier = @rows.all_with_key(it => it.roll, roll).before(id).reversed().limit(1).values()
  later = @rows.all_with_key(it => it.roll, roll).after(id).limit(1).values()
  from_mm = earlier.first().map(row => row.end_mm()) else 0
  to_mm = later.first()?.start_mm else @rolls.get(roll)?.used_mm
  row = @rows.get(id) else return to_mm == from_mm
  row.start_mm == from_mm and to_mm == row.end_mm()
}
