// The stored data, and the rules that every change to it has to pass.
part privacy, quotas

import error
import server/http
import server/private_rows { Private }
import server/saved_state { Tx }
import server/store
import ./access { Keeper, Overseer }
import ./compliance { Record }
import ./inheritance { Placement, Waived }
import ./names { Reason, Slug, Title }
import ./narrowing { is_wider, widens }
import ./posts { Post }
import ./rules { Field, Restriction, Rule, Source, is_among }
import ./scopes { Scope, is_lifted }
import ./soundness { adds_no_clash, is_one_change, is_sound }
import ./values { Value }

// The lists of things that have only an id and a name.
pub type Catalog = chains | countries | types

pub data Entry { name: Title }
pub data Hotel { name: Title, placement: Placement }
pub data Appointment {}
pub data Waiver { reason: Reason, granted_by: Text, granted_at: Moment, scope: Scope = Scope {} }

pub data ByPost { post: store.Index<Text> }

pub ByPost is store.Indexes<(Text, Text), Appointment> {
  fn add_keys(edit self, key: (Text, Text), _row: Appointment) { @post.add(key.1) }
}

pub data RuleIndexes {
  place: store.Index<(Text, Text, Text)>,  // source, record type and field
  field: store.Index<(Text, Text)>,        // record type and field
  weight: store.Index<Text>,               // source
}

pub RuleIndexes is store.Indexes<Text, Rule> {
  fn add_keys(edit self, _id: Text, rule: Rule) {
    @place.add(("{rule.source}", rule.field.record_type, rule.field.name))
    @field.add((rule.field.record_type, rule.field.name))
    @weight.add_amount("{rule.source}", restriction_weight(rule.restriction))
  }
}

pub data ByRule { rule: store.Index<Text> }

pub ByRule is store.Indexes<(Text, Text), Waiver> {
  fn add_keys(edit self, key: (Text, Text), waiver: Waiver) {
    @rule.add_amount(key.1, waiver_weight(waiver))
  }
}

pub data ByHotel { weight: store.Index<Text> }

pub ByHotel is store.Indexes<(Text, Text, Text), Private<Record>> {
  fn add_keys(edit self, key: (Text, Text, Text), stored: Private<Record>) {
    @weight.add_amount(key.0, record_weight(stored.read_for_index(@weight)))
  }
}

pub type State {
  // By catalog and id.
  pub entries: store.Table<(Text, Text), Entry> = store.Table(),
  // By id.
  pub hotels: store.Table<Text, Hotel> = store.Table(),
  // By person and post. An administrator has a role instead.
  pub appointments: store.Table<(Text, Text), Appointment, store.InMemory, ByPost> = store.Table(),
  // By the rule's id.
  pub standards: store.Table<Text, Rule, store.InMemory, RuleIndexes> = store.Table(),
  // By hotel and the rule's id.
  pub waivers: store.Table<(Text, Text), Waiver, store.InMemory, ByRule> = store.Table(),
  // By hotel, record type and id. Each is owned by its hotel. Routes reach them through
  // privacy.stet.
  records: store.Table<(Text, Text, Text), Private<Record>, store.InMemory, ByHotel> =
    store.Table(),
}

pub State is store.Tables

pub const database = saved_state.Database<State>.new()

// The role, in server/members, of a group administrator.
pub const administrator_role = 1

pub fn State.lists(self, catalog: Catalog, id: Str) -> Bool { @entries.has((catalog.name, id)) }

pub fn State.has_source(self, source: Source) -> Bool {
  match source {
    :group => true
    :chain(id) => @lists(:chains, id)
    :country(id) => @lists(:countries, id)
  }
}

pub fn State.has_post(self, post: Post) -> Bool {
  match post {
    :office(source) => @has_source(source)
    :hotel(id) => @hotels.has(id)
  }
}

pub fn State.holds(self, person: Str, post: Post) -> Bool { @appointments.has((person, "{post}")) }

// Claims use these three, which read the tables by their keys and use no index.
pub spec fn State.stores(self, rule: Rule) -> Bool {
  any id: Text { identical(@standards.row(id), some(rule)) }
}

pub spec fn State.scope(self, hotel_id: Str, rule_id: Str) -> Scope? {
  @waivers.row((hotel_id, rule_id))?.scope
}

// The hotel would inherit this rule if it had this placement, and has no whole waiver of it.
pub spec fn State.binds(self, rule: Rule, hotel_id: Str, placement: Placement) -> Bool {
  @stores(rule)
    and placement.inherits_from(rule.source)
    and not is_lifted(@scope(hotel_id, rule.id), none)
}

// So no two rules share an id.
pub spec fn State.keeps_rules_under_their_ids(self) -> Bool {
  every id: Text {
    if @standards.row(id) is some(rule) { rule.id == id }
  }
}

// Returns whether any source has a rule about this field.
pub fn State.has_field(self, field: Field) -> Bool {
  @standards.count_by(it => it.field, (field.record_type, field.name)) > 0
}

pub fn State.own_rules(self, source: Source, field: Field) -> List<Rule> {
  claim every rule: Rule {
    is_among(rule, result) == (@stores(rule) and rule.source == source and rule.field == field)
  }

  @standards.all_with_key(it => it.place, ("{source}", field.record_type, field.name)).values()
}

// Returns every source's rules about a field.
pub fn State.rules_on(self, field: Field) -> List<Rule> {
  claim every rule: Rule {
    is_among(rule, result) == (@stores(rule) and rule.field == field)
  }

  @standards.all_with_key(it => it.field, (field.record_type, field.name)).values()
}

spec fn is_about(rule: Rule, record_type: Str?) -> Bool {
  if record_type is some(id) { rule.field.record_type == id }
}

// Returns the rules that come with a placement, about one record type or else about them all.
pub fn State.inherited_rules(self, placement: Placement, record_type: Str? = none) -> List<Rule> {
  claim every rule: Rule {
    is_among(rule, result)
      == (@stores(rule) and placement.inherits_from(rule.source) and is_about(rule, record_type))
  }

  placement.sources().flat_map(source => @rules_from(source, record_type))
}

fn State.rules_from(self, source: Source, record_type: Str?) -> List<Rule> {
  claim every rule: Rule {
    is_among(rule, result)
      == (@stores(rule) and rule.source == source and is_about(rule, record_type))
  }

  by_place = @standards.all_by(it => it.place)
  match record_type {
    some(id) => by_place.under(("{source}", id)).values()
    none => by_place.under("{source}").values()
  }
}

pub fn State.rule_ids_of(self, source: Source) -> List<Text> {
  claim every id: Text { result.has(id) == (@standards.row(id)?.source == source) }

  @standards.all_by(it => it.place).under("{source}").keys()
}

// Like `inherited_rules`, less those that this hotel has a whole waiver of.
pub fn State.binding_rules(
  self,
  hotel_id: Str,
  placement: Placement,
  record_type: Str? = none,
) -> List<Rule> {
  claim every rule: Rule {
    is_among(rule, result) == (@binds(rule, hotel_id, placement) and is_about(rule, record_type))
  }

  var binding = @inherited_rules(placement, record_type)
  binding.retain(rule => @scope_of(hotel_id, rule.id)?.is_whole() != true)
  binding
}

pub fn State.scope_of(self, hotel_id: Str, rule_id: Str) -> Scope? {
  @waivers.read((hotel_id, rule_id), waiver => waiver.scope)
}

// Returns the hotel's waivers of these rules. Always start from the rules, since a hotel may have
// any number of waivers from sources that don't bind it.
pub fn State.waived_among(self, hotel_id: Str, rules: [Rule]) -> Waived {
  claim every rule in rules { identical(result.get(rule.id), @scope(hotel_id, rule.id)) }

  var waived = Waived()
  for rule in rules {
    if @scope_of(hotel_id, rule.id) is some(scope) { waived[rule.id] = scope }
  }

  waived
}

pub fn State.waived_rule(self, rule_id: Str) -> Rule {
  @standards.get(rule_id) else panic("a waiver ends with its rule")
}

pub fn State.hotels_let_off(self, rule_id: Str) -> List<Text> {
  claim every hotel_id: Text {
    result.has(hotel_id) == (@waivers.row((hotel_id, rule_id)) is not none)
  }

  @waivers.all_with_key(it => it.rule, rule_id).keys().map(((hotel_id, _)) => hotel_id)
}

// Returns the hotels that were let off it.
pub fn State.remove_rule(edit self, id: Str) -> List<Text> {
  claim @standards.row(id) is none and @standards.differs_only_at(old @standards, id)

  // Its waivers all end with it, and no other rule's do.
  claim every hotel_id: Text, rule_id: Text {
    identical(
      @waivers.row((hotel_id, rule_id)),
      if rule_id == id { none } else { (old @waivers).row((hotel_id, rule_id)) },
    )
  }

  @standards.remove(id)
  let_off = @hotels_let_off(id)
  for count, hotel in let_off {
    invariant every hotel_id: Text, rule_id: Text {
      identical(
        @waivers.row((hotel_id, rule_id)),
        if rule_id == id and let_off[..count].has(hotel_id) {
          none
        } else {
          (old @waivers).row((hotel_id, rule_id))
        },
      )
    }

    @waivers.remove((hotel, id))
  }

  let_off
}

// Removes all that's the hotel's too, so that a later one with the same id starts with nothing.
pub fn State.remove_hotel(edit self, id: Slug) {
  @hotels.remove(id)
  _ = @records.remove_range(:under(id))
  _ = @waivers.remove_range(:under(id))
  for key in @appointments.all_with_key(it => it.post, "{Post.hotel(id)}").keys() {
    @appointments.remove(key)
  }
}

pub proof fn new_state_is_sound() { claim is_sound(State {}) }

pub State is saved_state.Stored {
  keeps_members = true

  // Someone who loses a post, by whichever route, can't get an earlier reply by repeating a write.
  fn add_to_change(before: State, edit after: State, edit tx: Tx) {
    _ = after.appointments.all_changes(before.appointments, ((person, _), _, held) => {
      if held is none { tx.withhold_stored_responses(person) }
      true
    })
  }

  // Routes refuse a bad change themselves, and say why. These stop a route that forgets to.
  fn rules(before: State, after: State, edit tx: Tx) {
    // Whatever a route does, a change that gets through leaves every hotel able to comply.
    claim if is_one_change(before, after) and is_sound(before) and tx.broken_rule is none {
      is_sound(after)
    }

    // A new table won't compile until it's listed here. Give it a rule on who may write it.
    State { entries: _, hotels: _, appointments: _, standards: _, waivers: _, records: _ } = after

    // Who may write what is proved of every route, which only works in this function itself.
    kept_by_administrator = tx.keeps_rule(
      "only administrators change catalogs, hotels and appointments",
      may_change_directory(before, after, tx),
    )
    proved require kept_by_administrator

    by_own_source = may_change_standards(before, after, tx)
    tx.guard_rule("only a rule's own source adds or removes it", by_own_source)
    waived_by_source = may_change_waivers(before, after, tx)
    tx.guard_rule("only a rule's own source grants or ends a waiver of it", waived_by_source)

    // A rule is removed and waived by its id, so these two proofs need it to be stored under that.
    if not tx.skips_proof {
      proved require if before.keeps_rules_under_their_ids() { by_own_source }
      proved require if before.keeps_rules_under_their_ids() { waived_by_source }
    }

    kept_by_own_hotel =
      tx.keeps_rule("a record is its own hotel's to change", may_change_records(before, after, tx))
    proved require kept_by_own_hotel

    guard_what_holds(before, after, edit tx)
    guard_quotas(before, after, edit tx)
  }
}

// The directory is the catalogs, the hotels and the appointments.
inline fn may_change_directory(before: State, after: State, tx: Tx) -> Bool {
  is_administrator = tx.role >= administrator_role
  after.entries.all_changes(before.entries, (_, _, _) => is_administrator)
    and after.hotels.all_changes(before.hotels, (_, _, _) => is_administrator)
    and after.appointments.all_changes(before.appointments, (_, _, _) => is_administrator)
}

inline fn may_change_standards(before: State, after: State, tx: Tx) -> Bool {
  after.standards.all_changes(before.standards, (_, removed, added) => {
    tx.role >= administrator_role
      or ((added else removed) is some(rule) and before.holds(tx.user_id, :office(rule.source)))
  })
}

inline fn may_change_waivers(before: State, after: State, tx: Tx) -> Bool {
  after.waivers.all_changes(before.waivers, ((_, rule_id), _, _) => {
    named = after.standards.get(rule_id) else before.standards.get(rule_id)
    tx.role >= administrator_role
      or (named is some(rule) and before.holds(tx.user_id, :office(rule.source)))
  })
}

inline fn may_change_records(before: State, after: State, tx: Tx) -> Bool {
  after.records.all_changes(before.records, ((hotel_id, _, _), _, saved) => {
    (saved is none or saved?.owner == hotel_id)
      and (tx.role >= administrator_role
        or (Slug.of(hotel_id) is some(id) and before.holds(tx.user_id, :hotel(id))))
  })
}

// What has to hold of the rules and the waivers, whoever changes them.
fn guard_what_holds(before: State, after: State, edit tx: Tx) {
  // A waiver names a rule by its id, so an id has to mean one restriction for good.
  ids_are_fixed = after.standards.all_changes(before.standards, (id, removed, added) => {
    added is none or (removed is none and added?.id == id)
  })

  tx.guard_rule("a rule is never edited", ids_are_fixed)

  // The group may tighten past an office's rule later, so each is only tested as it's added.
  only_narrows = after.standards.all_changes(before.standards, (_, _, added) => {
    if added is some(rule) {
      after.narrows_group(rule, before.own_rules(rule.source, rule.field))
    } else {
      true
    }
  })

  tx.guard_rule("a chain or a country only narrows the group's rules", only_narrows)

  tx.guard_rule("a waiver has a hotel and a rule", leaves_no_stray_waiver(before, after))

  tx.guard_rule(
    "no hotel has a required field with no possible value",
    adds_no_clash(before, after),
  )
}

fn State.narrows_group(self, rule: Rule, former: [Rule]) -> Bool {
  claim result
    == (rule.source is :group or every base: Rule {
      if @stores(base) and base.source is :group and base.field == rule.field {
        not is_wider(rule.restriction, base.restriction, former)
      }
    })

  rule.source is :group
    or not @own_rules(:group, rule.field)
      .any(base => widens(rule.restriction, base.restriction, former))
}

fn leaves_no_stray_waiver(before: State, after: State) -> Bool {
  State { hotels, standards, waivers, .. } = after
  waivers.all_changes(before.waivers, ((hotel_id, rule_id), _, granted) => {
    granted is none or (hotels.has(hotel_id) and standards.has(rule_id))
  })
    and hotels.all_changes(
      before.hotels,
      (id, _, _) => hotels.has(id) or waivers.count_under(id) == 0,
    )
    and standards.all_changes(before.standards, (id, _, _) => {
      standards.has(id) or waivers.count_by(it => it.rule, id) == 0
    })
}
