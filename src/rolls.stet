// The festival's stock of paper.
import error
import format { Flat }
import json { Json }
import server/http { Created, Reply, Request, Response, SignedIn }
import server/saved_state { Tx }
import server/verbs { Verbs }
import ./access { Curator }
import ./layouts { RowView }
import ./paper { PaperName, Roll, RollLength, Side, paper_type }
import ./reprints
import ./state { State, database }

const max_rolls = 1_000

pub fn add_routes(edit router: http.Router<Text>) {
  router.read("GET /rolls", list)
  router.with(reprints.bringing_paper, group => {
    group.write("POST /rolls", add)
    group.write("PUT /rolls/:id/length", correct_length)
    group.write("PUT /rolls/:id/width", correct_width)
  })
}

data RollView is Json {
  id: Text,
  paper: Text,
  width_mm: Int,
  length_mm: Int,
  used_mm: Int,
  printed_mm: Int,
  left_mm: Int,
}

fn view(id: Str, roll: Roll) -> RollView {
  Roll { paper, width_mm, length_mm, used_mm, .. } = roll
  RollView {
    id,
    paper,
    width_mm,
    length_mm,
    used_mm,
    printed_mm: roll.printed_mm(),
    left_mm: roll.left_mm(),
  }
}

data RollList is Json { items: List<RollView> }

// Photographers see the rolls too, so that they can choose sizes and papers that are in stock.
fn list(_: SignedIn<Text>, request: Request) -> RollList {
  database.read(request, state => {
    RollList { items: state.rolls.all().map(entry => view(entry.key(), entry.value())) }
  })
}

// A roll as it is after the reprints that a change to it has set off.
data Stocked is Json { roll: Flat<RollView>, reprints: List<RowView> }

fn stocked(state: State, id: Str, take made: List<RowView>) -> Stocked {
  Stocked { roll: Flat(view(id, state.roll(id))), reprints: made }
}

data NewRoll is Json { paper: PaperName, width_mm: Side, length_mm: RollLength }

fn add(curator: Curator, request: Request, new: NewRoll) -> Response {
  database.write(request, curator, (state, tx) => {
    if state.rolls.size() >= max_rolls {
      fail error.conflict("the festival can have {max_rolls} rolls", code: "too_many_rolls")
    }

    id = tx.new_id()
    roll = Roll { paper: paper_type(new.paper), width_mm: new.width_mm, length_mm: new.length_mm }
    state.rolls.insert(id, roll)
    state.reserve_mm += roll.length_mm
    made = reprints.make_waiting(edit state, edit tx)
    Created(stocked(state, id, made)).respond()
  })
}

data NewLength is Json { length_mm: RollLength }

fn correct_length(curator: Curator, request: Request, id: Str, new: NewLength) -> Response {
  database.write(request, curator, (state, tx) => {
    made = set_length(edit state, edit tx, id, new.length_mm)
    http.json_of(200, stocked(state, id, made))
  })
}

// For a roll that's damaged, or was entered wrongly. Paper that's gone has to be recorded, or rows
// would be planned past the roll's real end, so this alone may take the reserve below zero. Returns
// the reprints that a longer roll sets off.
fn set_length(edit state: State, edit tx: Tx, id: Str, length_mm: RollLength) -> List<RowView> {
  var roll = error.found(state.rolls.get(id))
  if length_mm < roll.used_mm {
    fail error.conflict("rows already take {roll.used_mm} mm of it", code: "already_used")
  }

  added_mm = length_mm - roll.length_mm
  state.reserve_mm += added_mm
  roll.length_mm = length_mm
  state.rolls.put(id, roll)
  if added_mm > 0 { reprints.make_waiting(edit state, edit tx) } else { [] }
}

data NewWidth is Json { width_mm: Side }

fn correct_width(curator: Curator, request: Request, id: Str, new: NewWidth) -> Response {
  database.write(request, curator, (state, tx) => {
    made = set_width(edit state, edit tx, id, new.width_mm)
    http.json_of(200, stocked(state, id, made))
  })
}

// The roll's rows stay as they were cut, so it can't be made narrower than one that's still to be
// printed. Returns the reprints that a wider roll sets off.
fn set_width(edit state: State, edit tx: Tx, id: Str, width_mm: Side) -> List<RowView> {
  // No row or print moves, and nobody's charge or allowance changes.
  claim if succeeds { reprints.only_adds_reprints(old state, state) }
  claim identical(state.orders, old state.orders)
  claim identical(state.allowances, old state.allowances)

  // This roll has the new width, and nothing else changes of any roll's paper or size.
  claim if succeeds { state.rolls.row(id)?.width_mm == width_mm }
  claim if succeeds { only_changes_width(old state, state, id) }

  var roll = error.found(state.rolls.get(id))
  added_mm = width_mm - roll.width_mm
  if added_mm < 0 {
    widest_mm = state.widest_queued_mm(id)
    if width_mm < widest_mm {
      fail error.conflict("an unprinted row takes {widest_mm} mm across it", code: "already_used")
    }
  }

  roll.width_mm = width_mm
  state.rolls.put(id, roll)
  if added_mm > 0 { reprints.make_waiting(edit state, edit tx) } else { [] }
}

spec fn only_changes_width(before: State, after: State, roll_id: Text) -> Bool {
  every id: Text {
    (was, now) = (before.rolls.row(id), after.rolls.row(id))
    now?.paper == was?.paper
      and now?.length_mm == was?.length_mm
      and (id == roll_id or now?.width_mm == was?.width_mm)
  }
}
