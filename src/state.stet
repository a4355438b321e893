// The stored data, and the rules that every change to it has to pass.
import server/saved_state { Tx }
import server/store
import ./access { Role }
import ./paper { RollLength, Side }

pub data Roll { paper: Text, width_mm: Side, length_mm: RollLength }

pub type State { pub rolls: store.Table<Text, Roll> = store.Table() }
pub State is store.Tables

pub const database = saved_state.Database<State>.new()

pub State is saved_state.Stored {
  keeps_members = true

  fn rules(before: State, after: State, edit tx: Tx) {
    // A new table won't compile until it's listed here.
    State { rolls } = after

    is_curator = tx.role >= Role.curator.rank
    only_curators_stock = rolls.all_changes(before.rolls, (_, _, _) => is_curator)
    tx.guard_rule("only a curator adds a roll", only_curators_stock)
  }
}
