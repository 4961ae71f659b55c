// The stored data, and the rules that every change to it has to pass.
import server/saved_state { Tx }
import server/store
import ./names { Title }

// The lists of things that have only an id and a name.
pub type Catalog = chains | countries | types

pub data Entry { name: Title }

pub type State {
  pub entries: store.Table<(Text, Text), Entry> = store.Table(),  // by catalog and id
}

pub State is store.Tables

pub const database = saved_state.Database<State>.new()

// The role, in server/members, of a group administrator.
pub const administrator_role = 1

pub State is saved_state.Stored {
  keeps_members = true

  // Routes refuse a bad change themselves, and say why. These stop a route that forgets to.
  fn rules(before: State, after: State, edit tx: Tx) {
    State { entries } = after  // A new table won't compile until it's listed here.
    is_administrator = tx.role >= administrator_role

    tx.guard_rule(
      "only administrators change the catalogs",
      entries.all_changes(before.entries, (_, _, _) => is_administrator),
    )
  }
}
