// These break each rule in `State.rules` on purpose. The routes never do, so nothing else would
// notice if one were weakened. The quotas are in quotas.tests.

import ./samples { area, one_of }

const paris = Hotel { name: "Paris", placement: Placement { chain: "lux", country: "fr" } }
const lux_in_japan = Hotel { name: "Lux", placement: Placement { chain: "lux", country: "jp" } }

fn State.put_rule(edit self, id: Str, source: Source, restriction: Restriction) {
  @standards.put(id, Rule { id, source, field: area, restriction })
}

fn State.put_waiver(edit self, hotel_id: Str, rule_id: Str, scope: Scope = Scope {}) {
  @waivers.put((hotel_id, rule_id), Waiver {
    reason: "Old",
    granted_by: "ann",
    granted_at: Moment.epoch(),
    scope,
  })
}

// Ann manages Lux, whose rooms have an area of at least 30, and Bob manages its hotel in Paris.
// Japan allows an area of at most 25, so the Lux in Tokyo has a waiver.
fn small_group() -> State {
  var state = State {}
  state.hotels.put("paris", paris)
  state.appointments.put(("ann", "chain:lux"), Appointment {})
  state.appointments.put(("bob", "hotel:paris"), Appointment {})
  state.put_rule("required", :group, :required)
  state.put_rule("lux-min", :chain("lux"), :min(30))
  state.put_rule("jp-max", :country("jp"), :max(25))
  state.hotels.put("tokyo", lux_in_japan)
  state.put_waiver("tokyo", "lux-min")
  state
}

// Returns what the rules refuse this change with, if anything. Only "admin" is an administrator.
fn refusal(before: State, after: State, user_id: Str = "admin") -> error.Error? {
  role = if user_id == "admin" { administrator_role } else { 0 }
  var tx = saved_state.fake_tx(user_id, Moment.epoch(), role)
  saved_state.run_rules(before, after, edit tx)
  tx.broken_rule
}

// Returns whether the rules let `user_id` make this edit to the small group.
fn is_allowed(user_id: Str, make_edit: fn(edit State)) -> Bool {
  before = small_group()
  var after = copy before
  make_edit(edit after)
  refusal(before, after, user_id) is none
}

test "only administrators change catalogs, hotels and appointments" {
  user = each("admin", "ann", "")
  may = user == "admin"
  expect is_allowed(user, state => state.entries.put(("types", "spa"), Entry { name: "Spa" }))
    == may
  expect is_allowed(user, state => state.hotels.put("paris", Hotel { ..paris, name: "Ritz" }))
    == may
  expect is_allowed(user, state => state.appointments.put((user, "chain:inn"), Appointment {}))
    == may
}

test "only a rule's own source adds or removes it" {
  user = each("admin", "ann", "bob")
  expect is_allowed(user, state => { _ = state.remove_rule("lux-min") }) == (user != "bob")
  expect is_allowed(user, state => state.put_rule("new", :group, :min(5))) == (user == "admin")
}

test "a rule is never edited" {
  expect not is_allowed("admin", state => state.put_rule("lux-min", :chain("lux"), :min(35)))
}

test "a chain or a country only narrows the group's rules" {
  source = each(Source.group, :chain("lux"), :country("fr"))
  restriction = each(Restriction.max(200), :max(201))
  allowed = is_allowed("admin", state => {
    state.put_rule("group-max", :group, :max(200))
    state.put_rule("new", source, restriction)
  })

  expect allowed == (source is :group or restriction == :max(200))
}

test "a new list may keep a value that the group forbids only if its source had listed it" {
  var before = State {}
  before.put_rule("group-max", :group, :max(200))
  before.put_rule("old", :chain("lux"), one_of([:number(201)]))
  (source, number) =
    (each(Source.chain("lux"), :country("lux")), each(Value.number(201), :number(202)))
  var after = copy before
  _ = after.remove_rule("old")
  after.put_rule("new", source, one_of([:number(50), number]))
  expect (refusal(before, after) is none) == (source is :chain(_) and number == :number(201))
}

test "the group may tighten past a chain's rule" {
  expect is_allowed("admin", state => {
    state.put_rule("new", :group, :min(40))
    state.put_waiver("tokyo", "new")
  })
}

test "no hotel has a required field with no possible value" {
  expect is_allowed("admin", state => state.put_rule("new", :country("fr"), :max(30)))
  expect not is_allowed("admin", state => state.put_rule("new", :country("fr"), :max(29)))
  expect not is_allowed("admin", state => state.hotels.put("kyoto", lux_in_japan))
  expect not is_allowed("admin", state => state.waivers.remove(("tokyo", "lux-min")))
}

test "a waiver that's needed can't be replaced by one that leaves no value" {
  replace_by = each(
    (Scope { allow: :bound(25) }, true),
    (Scope { allow: :bound(26) }, false),
    (Scope { records: Frozen.of(Set.of([Slug("101")])) }, false),
  )
  expect is_allowed("admin", state => state.put_waiver("tokyo", "lux-min", replace_by.0))
    == replace_by.1
}

test "only a rule's own source waives it" {
  expect is_allowed("ann", state => state.put_waiver("paris", "lux-min"))
  expect not is_allowed("bob", state => state.put_waiver("paris", "lux-min"))
  expect not is_allowed("ann", state => state.put_waiver("paris", "required"))
}

test "a waiver has a hotel and a rule" {
  expect not is_allowed("admin", state => state.put_waiver("nowhere", "lux-min"))
  expect not is_allowed("admin", state => state.put_waiver("paris", "nothing"))
  expect not is_allowed("admin", state => state.standards.remove("lux-min"))
  expect not is_allowed("admin", state => state.hotels.remove("tokyo"))
  expect is_allowed("admin", state => state.remove_hotel("tokyo"))
}

test "a record is its own hotel's to change" {
  (user, hotel_id, owner) = (each("ann", "bob"), each("paris", "tokyo"), each("paris", "tokyo"))
  row = Private(owner, Record { values: Map() })
  allowed = is_allowed(user, state => state.records.put((hotel_id, "room", "1"), row))
  expect allowed == (user == "bob" and hotel_id == "paris" and owner == "paris")
}
