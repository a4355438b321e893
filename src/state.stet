// The stored data, and the rules that every change to it has to pass.
import server/saved_state { Tx }
import server/store
import ./access { Role }
import ./paper { Roll }

pub type Note = Text where it.size <= 1_000

// A member who has one of these is an exhibitor.
pub data Allowance { granted_mm: Int = 0, charged_mm: Int = 0 } where 0 <= charged_mm <= granted_mm

pub fn Allowance.left_mm(self) -> Int { @granted_mm - @charged_mm }

// An exhibitor's share, or extra length. A negative one corrects a mistake.
pub data Grant { length_mm: Int, note: Note, curator: Text, at: Moment }

pub type State {
  pub rolls: store.Table<Text, Roll> = store.Table(),
  pub allowances: store.Table<Text, Allowance> = store.Table(),  // by exhibitor
  pub grants: store.Table<(Text, Text), Grant> = store.Table(),  // by exhibitor and id

  // The paper on the rolls that isn't in anyone's allowance.
  pub reserve_mm: Int = 0,
}

pub State is store.Tables

pub const database = saved_state.Database<State>.new()

pub State is saved_state.Stored {
  keeps_members = true

  fn rules(before: State, after: State, edit tx: Tx) {
    // A new table won't compile until it's listed here.
    State { rolls, allowances, grants, reserve_mm } = after

    stocked = rolls.total_change(before.rolls, roll => roll.left_mm())
    promised = allowances.total_change(before.allowances, allowance => allowance.left_mm())
    reserved = i128(reserve_mm) - i128(before.reserve_mm)
    paper_adds_up = tx.keeps_rule("no paper appears or vanishes", stocked == promised + reserved)
    proved require paper_adds_up

    is_covered = reserve_mm >= 0 or reserved >= 0
    reserve_is_covered = tx.keeps_rule("the reserve is never overspent", is_covered)
    proved require reserve_is_covered

    grants_stay = tx.keeps_rule("a grant is final", grants.all_old_rows(before.grants, _ => false))
    proved require grants_stay

    is_curator = tx.role >= Role.curator.rank
    only_curators_stock = rolls.all_changes(before.rolls, (_, _, _) => is_curator)
    tx.guard_rule("only a curator adds a roll", only_curators_stock)

    only_curators_grant = allowances.all_changes(
      before.allowances,
      (_, was, now) => is_curator or was?.granted_mm == now?.granted_mm,
    )
    tx.guard_rule("only a curator changes what's granted", only_curators_grant)
  }
}
