// The stored data, and the rules that every change to it has to pass.
import server/saved_state { Tx }
import server/store
import ./inheritance { Placement }
import ./names { Slug, Title }
import ./posts { Post }
import ./rules { Source }

// The lists of things that have only an id and a name.
pub type Catalog = chains | countries | types

pub data Entry { name: Title }
pub data Hotel { name: Title, placement: Placement }
pub data Appointment {}

pub data ByPost { post: store.Index<Text> }

pub ByPost is store.Indexes<(Text, Text), Appointment> {
  fn add_keys(edit self, key: (Text, Text), _row: Appointment) { @post.add(key.1) }
}

pub type State {
  // By catalog and id.
  pub entries: store.Table<(Text, Text), Entry> = store.Table(),
  // By id.
  pub hotels: store.Table<Text, Hotel> = store.Table(),
  // By person and post. An administrator has a role instead.
  pub appointments: store.Table<(Text, Text), Appointment, store.InMemory, ByPost> = store.Table(),
}

pub State is store.Tables

pub const database = saved_state.Database<State>.new()

// The role, in server/members, of a group administrator.
pub const administrator_role = 1

pub fn State.lists(self, catalog: Catalog, id: Str) -> Bool { @entries.has((catalog.name, id)) }

pub fn State.has_source(self, source: Source) -> Bool {
  match source {
    :group => true
    :chain(id) => @lists(:chains, id)
    :country(id) => @lists(:countries, id)
  }
}

pub fn State.has_post(self, post: Post) -> Bool {
  match post {
    :office(source) => @has_source(source)
    :hotel(id) => @hotels.has(id)
  }
}

// Removes all that's the hotel's too, so that a later one with the same id starts with nothing.
pub fn State.remove_hotel(edit self, id: Slug) {
  @hotels.remove(id)
  for key in @appointments.all_with_key(it => it.post, "{Post.hotel(id)}").keys() {
    @appointments.remove(key)
  }
}

pub State is saved_state.Stored {
  keeps_members = true

  // Routes refuse a bad change themselves, and say why. These stop a route that forgets to.
  fn rules(before: State, after: State, edit tx: Tx) {
    // A new table won't compile until it's listed here.
    State { entries, hotels, appointments } = after
    is_administrator = tx.role >= administrator_role

    tx.guard_rule(
      "only administrators change catalogs, hotels and appointments",
      entries.all_changes(before.entries, (_, _, _) => is_administrator)
        and hotels.all_changes(before.hotels, (_, _, _) => is_administrator)
        and appointments.all_changes(before.appointments, (_, _, _) => is_administrator),
    )

    tx.guard_rule(
      "the hotel quota",
      hotels.size() <= 20_000,
      message: "A group can have 20,000 hotels.",
    )
  }
}
