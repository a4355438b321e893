// The steps that change a row and its roll together.
part of state

// Takes the next stretch of a roll for a row. The caller pays for it. If the planner has proposed
// a row that doesn't fit, this panics, and so nothing is saved.
pub fn State.cut(edit self, id: Str, planned: PlannedRow, order: Str, reprint_of: Text? = none) {
  claim if (old self).is_cut_cleanly() { @is_cut_cleanly() }
  claim every spoiled: Text {
    every print: Print {
      added = if reprint_of == spoiled { planned.strip.copies_of(print) } else { 0 }
      @copies_reprinted(spoiled, print) == (old self).copies_reprinted(spoiled, print) + added
        and @copies_marked_reprinted(spoiled, print)
          == (old self).copies_marked_reprinted(spoiled, print)
    }
  }

  var roll = @roll(planned.roll)
  row = Row {
    order,
    roll: planned.roll,
    start_mm: roll.used_mm,
    strip: planned.strip,
    reprint_of,
    is_printed: false,
  }

  roll.used_mm = row.end_mm()
  roll.queued_mm += row.strip.length_mm
  if not row.lies_on(roll) { panic("a planned row fits its roll") }
  @rolls.put(planned.roll, roll)
  @rows.insert(id, row)
}

// Takes the row at the head of a roll's queue off it.
pub fn State.mark_printed(edit self, id: Str) {
  claim if (old self).is_cut_cleanly() { @is_cut_cleanly() }

  var row = @row(id), roll = @roll(row.roll)
  if row.is_printed or row.start_mm != roll.printed_mm() {
    panic("a roll is printed from its start")
  }

  row.is_printed = true
  roll.queued_mm -= row.strip.length_mm
  @rolls.put(row.roll, roll)
  @rows.put(id, row)
}
