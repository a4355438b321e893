// The terms that claims use for a valid state, and for what a step does to it. None of this runs.
part of state

// Whether no row is waiting for a reprint that the printer could get by asking.
pub spec fn State.has_no_reprint_due(self) -> Bool {
  every id: Text {
    if @rows.row(id) is some(row) and row.status is :awaiting_reprint {
      if @plan_reprint(row) returns layout { layout is none }
    }
  }
}

// Every row lies on a roll of its prints' paper, and no two rows share any of a roll. The printed
// ones are before its `printed_mm`. The others are after it, and fit the width that it has now.
pub spec fn State.is_cut_cleanly(self) -> Bool {
  on_rolls = every id: Text {
    if @rows.row(id) is some(row) {
      @rolls.row(row.roll) is some(roll)
        and row.start_mm < row.start_mm + row.strip.length_mm <= roll.used_mm <= roll.length_mm
        and (if row.is_printed {
          row.start_mm + row.strip.length_mm <= roll.printed_mm()
        } else {
          row.start_mm >= roll.printed_mm() and row.strip.width_mm <= roll.width_mm
        })
        and every placed in row.strip.placements { placed.print.paper == roll.paper }
    }
  }

  apart = every first: Text {
    every second: Text {
      if first != second and @rows.row(first) is some(a) and @rows.row(second) is some(b) {
        a.roll != b.roll
          or a.start_mm + a.strip.length_mm <= b.start_mm
          or b.start_mm + b.strip.length_mm <= a.start_mm
      }
    }
  }

  on_rolls and apart
}

// The grants that are listed for an exhibitor add up to their `granted_mm`.
spec fn State.grants_add_up(self) -> Bool {
  every exhibitor: Text {
    listed_mm = @grants.entries().sum((((owner, _), grant)) => {
      if owner == exhibitor { grant.length_mm } else { 0 }
    })

    listed_mm == (@allowances.row(exhibitor)?.granted_mm else 0)
  }
}

// How many copies of a print are in the rows of the order that has this id.
pub spec fn State.copies_cut(self, id: Text, print: Print) -> Int {
  @rows.sum(row => if row.order == id { row.strip.copies_of(print) } else { 0 })
}

// How many copies of a print have been cut to replace the row that has this id.
pub spec fn State.copies_reprinted(self, id: Text, print: Print) -> Int {
  @rows.sum(row => if row.reprint_of == id { row.strip.copies_of(print) } else { 0 })
}

// A row that's marked `reprinted` has had each of its prints cut again, once, and no others.
// Nothing has been cut to replace any other row.
pub spec fn State.are_reprints_exact(self) -> Bool {
  every id: Text {
    every print: Print {
      @copies_reprinted(id, print) == @copies_marked_reprinted(id, print)
    }
  }
}

pub spec fn State.copies_marked_reprinted(self, id: Text, print: Print) -> Int {
  if @rows.row(id) is some(row) and row.status is :reprinted {
    row.strip.copies_of(print)
  } else {
    0
  }
}

pub proof fn new_state_is_valid() {
  claim State {}.are_reprints_exact()
  claim State {}.is_cut_cleanly()
  claim State {}.grants_add_up()
}

// Whether each total has followed the rows that it adds up, and nothing was stocked or granted.
// It's what `rules` needs to know of a step that only cuts reprints or withdraws rows.
pub spec fn State.keeps_accounts(self, before: State) -> Bool {
  rolls_stay = every id: Text {
    (was, now) = (before.rolls.row(id), @rolls.row(id))
    now?.paper == was?.paper and now?.width_mm == was?.width_mm and now?.length_mm == was?.length_mm
  }

  spent = before.reserve_mm - @reserve_mm
  promised =
    @allowances.sum_change(before.allowances, allowance => allowance.left_mm()) else return false
  rolls_stay
    and charges_follow_rows(before, self)
    and queues_follow_rows(before, self)
    and use_follows_rows(before, self)
    and reserve_follows_rows(before, self)
    and @rolls.sum_change(before.rolls, roll => roll.left_mm()) == promised - spent
    and @rolls.sum_change(before.rolls, roll => roll.length_mm) == 0
    and @allowances.sum_change(before.allowances, allowance => allowance.granted_mm) == 0
    and (spent == 0 or (spent > 0 and @reserve_mm >= 0))
}

// Whether no roll has been added, lengthened, widened or given paper back, and none of a grant has
// been taken back.
pub spec fn State.has_no_more_paper(self, before: State) -> Bool {
  no_roll_grows = every id: Text {
    if @rolls.row(id) is some(now) {
      before.rolls.row(id) is some(was)
        and now.length_mm <= was.length_mm
        and now.width_mm <= was.width_mm
        and now.used_mm >= was.used_mm
    }
  }

  no_grant_shrinks = every exhibitor: Text {
    (@allowances.row(exhibitor)?.granted_mm else 0)
      >= (before.allowances.row(exhibitor)?.granted_mm else 0)
  }

  no_roll_grows and no_grant_shrinks
}
