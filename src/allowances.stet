// Exhibitors' allowances, and the reserve that they're granted from.
import error
import format { Flat }
import json { Json }
import server/http { Created, Reply, Request, Response, SignedIn }
import server/verbs { Verbs }
import ./access { Curator, Printer }
import ./layouts { RowView }
import ./paging { Page, PageQuery }
import ./reprints
import ./state { Allowance, Grant, Note, State, database }

pub fn add_routes(edit router: http.Router<Text>) {
  router.read("GET /reserve", show_reserve)
  router.read("GET /exhibitors", list)
  router.read("GET /exhibitors/:id", show)
  router.read("GET /exhibitors/:id/grants", list_grants)
  router.with(reprints.bringing_paper, group => {
    group.write("POST /exhibitors/:id/grants", add_grant)
  })
}

data ReserveView is Json { reserve_mm: Int }

fn show_reserve(_: Printer) -> ReserveView {
  ReserveView { reserve_mm: database.state().reserve_mm }
}

data AllowanceView is Json { id: Text, name: Text, granted_mm: Int, charged_mm: Int, left_mm: Int }

fn view(id: Str, name: Str, allowance: Allowance) -> AllowanceView {
  Allowance { granted_mm, charged_mm } = allowance
  AllowanceView { id, name, granted_mm, charged_mm, left_mm: allowance.left_mm() }
}

fn view_with_name(id: Str, allowance: Allowance) -> AllowanceView {
  member = database.members().get(id) else panic("an account is never deleted")
  view(id, member.name, allowance)
}

fn list(_: Printer, wanted: PageQuery) -> Page<AllowanceView> {
  paging.reply(database.state().allowances.all().page(wanted.from, wanted.limit, view_with_name))
}

fn show(caller: SignedIn<Text>, id: Str) -> AllowanceView {
  access.check_may_see(caller, id)
  view_with_name(id, error.found(database.state().allowances.get(id)))
}

data GrantView is Json { id: Text, length_mm: Int, note: Text, curator: Text, at: Moment }

fn list_grants(
  caller: SignedIn<Text>,
  request: Request,
  id: Str,
  wanted: PageQuery,
) -> Page<GrantView> {
  access.check_may_see(caller, id)
  database.read(request, state => {
    grants = state.grants.all().under(id)
    paging.reply(grants.page(wanted.from, wanted.limit, ((_, grant_id), grant) => {
      Grant { length_mm, note, curator, at } = grant
      GrantView { id: grant_id, length_mm, note, curator, at }
    }))
  })
}

type GrantLength = Int
  where -10_000_000 <= it <= 10_000_000 and it != 0, "must be -10000000 to 10000000, and not 0"

data NewGrant is Json { length_mm: GrantLength, note: Note = "" }
data Granted is Json { allowance: Flat<AllowanceView>, reprints: List<RowView> }

// A member's first grant is their share, and makes them an exhibitor.
fn add_grant(curator: Curator, request: Request, id: Str, new: NewGrant) -> Response {
  database.write(request, curator, (state, tx) => {
    member = error.found(tx.members.get(id))
    allowance = move_from_reserve(edit state, id, new.length_mm)
    grant = Grant { length_mm: new.length_mm, note: new.note, curator: tx.user_id, at: tx.now }
    state.grants.insert((id, tx.new_id()), grant)
    made = if new.length_mm < 0 {
      reprints.make_waiting(edit state, edit tx)
    } else {
      List<RowView>()
    }

    Created(Granted { allowance: Flat(view(id, member.name, allowance)), reprints: made }).respond()
  })
}

fn move_from_reserve(edit state: State, exhibitor: Str, length_mm: GrantLength) -> Allowance {
  var allowance = state.allowances.get(exhibitor) else Allowance {}
  if length_mm > 0 and length_mm > state.reserve_mm {
    fail error.conflict("the reserve has {state.reserve_mm} mm", code: "reserve_too_short")
  }

  if -length_mm > allowance.left_mm() {
    fail error.conflict("only {allowance.left_mm()} mm is unspent", code: "already_spent")
  }

  allowance.granted_mm += length_mm
  state.reserve_mm -= length_mm
  state.allowances.put(exhibitor, allowance)
  allowance
}
