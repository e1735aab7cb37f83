// The stored data, and the rules that every change has to follow.
import server/saved_state { Tx }
import server/store
import ./access
import ./program { Program }

pub type State { pub programs: store.Table<Text, Program> = store.Table() }
pub State is store.Tables

pub const database = saved_state.Database<State>.new()

pub State is saved_state.Stored {
  keeps_members = true

  fn rules(before: State, after: State, edit tx: Tx) {
    State { programs } = after  // A new table won't compile until it's listed here.

    by_admin = programs.all_changes(before.programs, (_, _, _) => tx.role >= access.admin_role)
    tx.guard_rule("only an admin changes a program", by_admin)
  }
}
