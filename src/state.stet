// The stored data, and the rules that every change to it has to pass.
import server/saved_state { Tx }
import server/store
import ./clashes
import ./inheritance { Placement, in_force }
import ./names { Slug, Title }
import ./posts { Post }
import ./rules { Field, Rule, Source }

// The lists of things that have only an id and a name.
pub type Catalog = chains | countries | types

pub data Entry { name: Title }
pub data Hotel { name: Title, placement: Placement }
pub data Appointment {}

pub data ByPost { post: store.Index<Text> }

pub ByPost is store.Indexes<(Text, Text), Appointment> {
  fn add_keys(edit self, key: (Text, Text), _row: Appointment) { @post.add(key.1) }
}

pub data RuleIndexes {
  place: store.Index<(Text, Text, Text)>,  // source, record type and field
  field: store.Index<(Text, Text)>,        // record type and field
}

pub RuleIndexes is store.Indexes<Text, Rule> {
  fn add_keys(edit self, _id: Text, rule: Rule) {
    @place.add(("{rule.source}", rule.field.record_type, rule.field.name))
    @field.add((rule.field.record_type, rule.field.name))
  }
}

pub type State {
  // By catalog and id.
  pub entries: store.Table<(Text, Text), Entry> = store.Table(),
  // By id.
  pub hotels: store.Table<Text, Hotel> = store.Table(),
  // By person and post. An administrator has a role instead.
  pub appointments: store.Table<(Text, Text), Appointment, store.InMemory, ByPost> = store.Table(),
  // By the rule's id.
  pub standards: store.Table<Text, Rule, store.InMemory, RuleIndexes> = store.Table(),
}

pub State is store.Tables

pub const database = saved_state.Database<State>.new()

// The role, in server/members, of a group administrator.
pub const administrator_role = 1

pub fn State.lists(self, catalog: Catalog, id: Str) -> Bool { @entries.has((catalog.name, id)) }

pub fn State.has_source(self, source: Source) -> Bool {
  match source {
    :group => true
    :chain(id) => @lists(:chains, id)
    :country(id) => @lists(:countries, id)
  }
}

pub fn State.has_post(self, post: Post) -> Bool {
  match post {
    :office(source) => @has_source(source)
    :hotel(id) => @hotels.has(id)
  }
}

pub fn State.holds(self, person: Str, post: Post) -> Bool { @appointments.has((person, "{post}")) }

pub fn State.own_rules(self, source: Source, field: Field) -> List<Rule> {
  @standards.all_with_key(it => it.place, ("{source}", field.record_type, field.name)).values()
}

// Returns every source's rules about a field.
pub fn State.rules_on(self, field: Field) -> List<Rule> {
  @standards.all_with_key(it => it.field, (field.record_type, field.name)).values()
}

// Returns the rules, about all record types, that bind a hotel if it has this placement.
pub fn State.binding_rules(self, _hotel: Str, placement: Placement) -> List<Rule> {
  inherited = placement.sources()
    .flat_map(source => @standards.all_by(it => it.place).under("{source}").values())
  in_force(inherited, placement, [])
}

pub fn State.remove_rule(edit self, id: Str) { @standards.remove(id) }

// Removes all that's the hotel's too, so that a later one with the same id starts with nothing.
pub fn State.remove_hotel(edit self, id: Slug) {
  @hotels.remove(id)
  for key in @appointments.all_with_key(it => it.post, "{Post.hotel(id)}").keys() {
    @appointments.remove(key)
  }
}

pub State is saved_state.Stored {
  keeps_members = true

  // Routes refuse a bad change themselves, and say why. These stop a route that forgets to.
  fn rules(before: State, after: State, edit tx: Tx) {
    // A new table won't compile until it's listed here.
    State { entries, hotels, appointments, standards } = after
    is_administrator = tx.role >= administrator_role

    tx.guard_rule(
      "only administrators change catalogs, hotels and appointments",
      entries.all_changes(before.entries, (_, _, _) => is_administrator)
        and hotels.all_changes(before.hotels, (_, _, _) => is_administrator)
        and appointments.all_changes(before.appointments, (_, _, _) => is_administrator),
    )

    by_own_source = standards.all_changes(before.standards, (_, removed, added) => {
      is_administrator
        or ((added else removed) is some(rule) and before.holds(tx.user_id, :office(rule.source)))
    })

    tx.guard_rule("only a rule's own source adds or removes it", by_own_source)

    // A waiver names a rule by its id, so an id has to mean one restriction for good.
    ids_are_fixed = standards.all_changes(before.standards, (id, removed, added) => {
      added is none or (removed is none and added?.id == id)
    })

    tx.guard_rule("a rule is never edited", ids_are_fixed)

    tx.guard_rule(
      "no hotel has a required field with no possible value",
      adds_no_clash(before, after),
    )

    has_room_for_rules = standards.all_new_values(
      before.standards,
      rule => rule.source,
      source => {
        standards.all_by(it => it.place).under("{source}").count() <= 5_000
      },
    )
    tx.guard_rule("the rule quota", has_room_for_rules, message: "A source can have 5,000 rules.")

    tx.guard_rule(
      "the hotel quota",
      hotels.size() <= 20_000,
      message: "A group can have 20,000 hotels.",
    )
  }
}

// Looks at whatever a change may have tightened.
fn adds_no_clash(before: State, after: State) -> Bool {
  var tightened = Set<Field>()
  _ = after.standards.all_changes(before.standards, (_, _, added) => {
    if added is some(rule) { tightened.add(rule.field) }
    true
  })

  tightened.all(field => clashes.on_field(after, field).is_empty())
    and after.hotels.all_changes(before.hotels, (id, _, saved) => {
      saved.map(hotel => clashes.in_hotel(after, id, hotel.placement).is_empty()) else true
    })
}
