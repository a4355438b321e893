// The festival's stock of paper.
import error
import json { Json }
import server/http { Created, Reply, Request, Response, SignedIn }
import server/verbs { Verbs }
import ./access { Curator }
import ./paper { PaperName, Roll, RollLength, Side, paper_type }
import ./state { database }

const max_rolls = 1_000

pub fn add_routes(edit router: http.Router<Text>) {
  router.read("GET /rolls", list)
  router.write("POST /rolls", add)
}

data RollView is Json { id: Text, paper: Text, width_mm: Int, length_mm: Int, left_mm: Int }

fn view(id: Str, roll: Roll) -> RollView {
  Roll { paper, width_mm, length_mm, .. } = roll
  RollView { id, paper, width_mm, length_mm, left_mm: roll.left_mm() }
}

data RollList is Json { items: List<RollView> }

// Photographers see the rolls too, so that they can choose sizes and papers that are in stock.
fn list(_: SignedIn<Text>, request: Request) -> RollList {
  database.read(request, state => {
    RollList { items: state.rolls.all().map(entry => view(entry.key(), entry.value())) }
  })
}

data NewRoll is Json { paper: PaperName, width_mm: Side, length_mm: RollLength }

fn add(curator: Curator, request: Request, new: NewRoll) -> Response {
  roll = Roll { paper: paper_type(new.paper), width_mm: new.width_mm, length_mm: new.length_mm }
  database.write(request, curator, (state, tx) => {
    if state.rolls.size() >= max_rolls {
      fail error.conflict("the festival can have {max_rolls} rolls", code: "too_many_rolls")
    }

    id = tx.new_id()
    state.rolls.insert(id, roll)
    state.reserve_mm += roll.length_mm
    Created(view(id, roll)).respond()
  })
}
