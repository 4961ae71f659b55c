// These break each rule in `State.rules` on purpose. The routes never do, so nothing else would
// notice if one were weakened.

import json
import random
import ./rules { Restriction }
import ./samples { area, one_of }
import ./values { Value }
import ./waiving

const paris = Hotel { name: "Paris", placement: Placement { chain: "lux", country: "fr" } }
const lux_in_japan = Hotel { name: "Lux", placement: Placement { chain: "lux", country: "jp" } }

fn State.put_rule(edit self, id: Str, source: Source, restriction: Restriction) {
  @standards.put(id, Rule { id, source, field: area, restriction })
}

fn State.put_waiver(edit self, hotel_id: Str, rule_id: Str, scope: Scope = Scope {}) {
  @waivers.put((hotel_id, rule_id), Waiver {
    reason: "Old",
    granted_by: "ann",
    granted_at: Moment.epoch(),
    scope,
  })
}

// Ann manages Lux, whose rooms have an area of at least 30, and Bob manages its hotel in Paris.
// Japan allows an area of at most 25, so the Lux in Tokyo has a waiver.
fn small_group() -> State {
  var state = State {}
  state.hotels.put("paris", paris)
  state.appointments.put(("ann", "chain:lux"), Appointment {})
  state.appointments.put(("bob", "hotel:paris"), Appointment {})
  state.put_rule("required", :group, :required)
  state.put_rule("lux-min", :chain("lux"), :min(30))
  state.put_rule("jp-max", :country("jp"), :max(25))
  state.hotels.put("tokyo", lux_in_japan)
  state.put_waiver("tokyo", "lux-min")
  state
}

// Returns whether the rules let `user_id` make this edit. Only "admin" is an administrator.
fn is_allowed(user_id: Str, make_edit: fn(edit State)) -> Bool {
  before = small_group()
  role = if user_id == "admin" { administrator_role } else { 0 }
  var after = copy before, tx = saved_state.fake_tx(user_id, Moment.epoch(), role)
  make_edit(edit after)
  saved_state.run_rules(before, after, edit tx)
  tx.broken_rule is none
}

test "only administrators change catalogs, hotels and appointments" {
  user = each("admin", "ann", "")
  may = user == "admin"
  expect is_allowed(user, state => state.entries.put(("types", "spa"), Entry { name: "Spa" }))
    == may
  expect is_allowed(user, state => state.hotels.put("paris", Hotel { ..paris, name: "Ritz" }))
    == may
  expect is_allowed(user, state => state.appointments.put((user, "chain:inn"), Appointment {}))
    == may
}

test "only a rule's own source adds or removes it" {
  user = each("admin", "ann", "bob")
  expect is_allowed(user, state => state.remove_rule("lux-min")) == (user != "bob")
  expect is_allowed(user, state => state.put_rule("new", :group, :min(5))) == (user == "admin")
}

test "a rule is never edited" {
  expect not is_allowed("admin", state => state.put_rule("lux-min", :chain("lux"), :min(35)))
}

test "a chain or a country only narrows the group's rules" {
  source = each(Source.group, :chain("lux"), :country("fr"))
  restriction = each(Restriction.max(200), :max(201))
  allowed = is_allowed("admin", state => {
    state.put_rule("group-max", :group, :max(200))
    state.put_rule("new", source, restriction)
  })

  expect allowed == (source is :group or restriction == :max(200))
}

test "a new list may keep a value that the group forbids only if its source had listed it" {
  var before = State {}
  before.put_rule("group-max", :group, :max(200))
  before.put_rule("old", :chain("lux"), one_of([:number(201)]))
  (source, number) =
    (each(Source.chain("lux"), :country("lux")), each(Value.number(201), :number(202)))
  var after = copy before, tx = saved_state.fake_tx("admin", Moment.epoch(), administrator_role)
  after.remove_rule("old")
  after.put_rule("new", source, one_of([:number(50), number]))
  saved_state.run_rules(before, after, edit tx)
  expect (tx.broken_rule is none) == (source is :chain(_) and number == :number(201))
}

test "the group may tighten past a chain's rule" {
  expect is_allowed("admin", state => {
    state.put_rule("new", :group, :min(40))
    state.put_waiver("tokyo", "new")
  })
}

test "a source has at most 5,000 rules" {
  count = each(5_000, 5_001)
  allowed = is_allowed("admin", state => {
    for i in 0..count { state.put_rule("{i}", :chain("inn"), :required) }
  })

  expect allowed == (count == 5_000)
}

// Returns a fixed value that counts for this much of the quota.
fn weighing(weight: Int) -> Restriction { :fixed(:text("a".repeat(weight - 22))) }

test "each source's values take at most 5 MB" {
  last = each(50_000, 50_001)
  allowed = is_allowed("admin", state => {
    for i in 0..99 { state.put_rule("{i}", :chain("inn"), weighing(50_000)) }
    state.put_rule("last", :chain("inn"), weighing(last))
    state.put_rule("another's", :chain("spa"), weighing(50_000))
  })

  expect allowed == (last == 50_000)
}

test "a source that's already over the value quota can shrink, but not grow" {
  var before = State {}
  before.put_rule("old", :group, weighing(6_000_000))
  weight = each(5_500_000, 6_000_001)
  var after = copy before, tx = saved_state.fake_tx("admin", Moment.epoch(), administrator_role)
  after.remove_rule("old")
  after.put_rule("new", :group, weighing(weight))
  saved_state.run_rules(before, after, edit tx)
  expect (tx.broken_rule is none) == (weight == 5_500_000)
}

test "a source has room for a list of 50 names on each of the 2,500 fields that it can add" {
  names = one_of(List.filled_by(50, i => Value.text("A brand named {i}")))
  expect is_allowed("admin", state => {
    for i in 0..2_500 { state.put_rule("{i}", :chain("inn"), names) }
  })
}

test "no hotel has a required field with no possible value" {
  expect is_allowed("admin", state => state.put_rule("new", :country("fr"), :max(30)))
  expect not is_allowed("admin", state => state.put_rule("new", :country("fr"), :max(29)))
  expect not is_allowed("admin", state => state.hotels.put("kyoto", lux_in_japan))
  expect not is_allowed("admin", state => state.waivers.remove(("tokyo", "lux-min")))
}

test "a waiver that's needed can't be replaced by one that leaves no value" {
  replace_by = each(
    (Scope { allow: :bound(25) }, true),
    (Scope { allow: :bound(26) }, false),
    (Scope { records: Frozen.of(Set.of([Slug("101")])) }, false),
  )
  expect is_allowed("admin", state => state.put_waiver("tokyo", "lux-min", replace_by.0))
    == replace_by.1
}

test "only a rule's own source waives it" {
  expect is_allowed("ann", state => state.put_waiver("paris", "lux-min"))
  expect not is_allowed("bob", state => state.put_waiver("paris", "lux-min"))
  expect not is_allowed("ann", state => state.put_waiver("paris", "required"))
}

test "a waiver has a hotel and a rule" {
  expect not is_allowed("admin", state => state.put_waiver("nowhere", "lux-min"))
  expect not is_allowed("admin", state => state.put_waiver("paris", "nothing"))
  expect not is_allowed("admin", state => state.standards.remove("lux-min"))
  expect not is_allowed("admin", state => state.hotels.remove("tokyo"))
  expect is_allowed("admin", state => state.remove_hotel("tokyo"))
}

test "a record is its own hotel's to change" {
  (user, hotel_id, owner) = (each("ann", "bob"), each("paris", "tokyo"), each("paris", "tokyo"))
  row = Private(owner, Record { values: Map() })
  allowed = is_allowed(user, state => state.records.put((hotel_id, "room", "1"), row))
  expect allowed == (user == "bob" and hotel_id == "paris" and owner == "paris")
}

test "a source has at most 1,000 waivers at a hotel" {
  count = each(1_000, 1_001)
  allowed = is_allowed("admin", state => {
    for i in 0..count {
      state.put_rule("{i}", :chain("inn"), :required)
      state.put_waiver("paris", "{i}")
    }
  })

  expect allowed == (count == 1_000)
}

// Some of these have ids that are the same, or begin the same way.
const waiving_sources: List<Source> = [
  :group,
  :chain("lux"),
  :chain("lux2"),
  :chain("fr"),
  :country("fr"),
]

test "whether a waiver fits depends only on its own source's at that hotel" (seed: u64) {
  set_time_limit(2m)
  var rng = random.new(seed), before = State {}, held = List<(Source, Text, Int)>()
  for source in waiving_sources {
    for i in 0..=1_000 { before.put_rule("{source} {i}", source, :required) }
    for hotel_id in ["paris", "paris2"] {
      before.hotels.put(hotel_id, paris)
      count = [0, 1, 999, 1_000][rng.below(4)]
      for i in 0..count { before.put_waiver(hotel_id, "{source} {i}") }
      held.push((source, hotel_id, count))
    }
  }

  // Each change grants a waiver and ends one, which makes room only for its own source and hotel.
  for (source, hotel_id, count) in held {
    (other_source, other_hotel, _) = held[rng.below(held.size)]
    var after = copy before, tx = saved_state.fake_tx("admin", Moment.epoch(), administrator_role)
    after.put_waiver(hotel_id, "{source} 1000")
    after.waivers.remove((other_hotel, "{other_source} 0"))
    saved_state.run_rules(before, after, edit tx)
    expect (tx.broken_rule is none)
      == (count < 1_000 or (other_source == source and other_hotel == hotel_id))
  }
}

// With `put_waiver`'s reason, a waiver with this scope counts for this much of the quota.
fn scope_weighing(weight: Int) -> Scope {
  Scope {
    allow: :values(Frozen.of(Set.of([
      Value.number(1),
      :text("é".repeat(50) + "a".repeat(weight - 381)),
    ]))),
    records: Frozen.of(Set.of([Slug("101")])),
  }
}

// The weight of each waiver, by its rule's source, its hotel and its rule's id.
type Weights = Map<(Source, Text, Text), Int>

fn total_of(weights: Weights, source: Source) -> Int {
  weights.map((key, weight) => if key.0 == source { weight } else { 0 }).sum()
}

test "a change to waivers is refused just if it grows their own source's past the quota" (
  seed: u64,
) {
  set_time_limit(2m)
  sizes = [
    (scope_weighing(12_000_000), 12_000_000),
    (scope_weighing(12_000_001), 12_000_001),
    (Scope {}, 203),
  ]
  sources: List<Source> = [:chain("fr"), :country("fr")]
  var rng = random.new(seed), state = State {}, weights = Weights()
  for hotel_id in ["0", "1", "2", "3"] { state.hotels.put(hotel_id, paris) }
  for source in sources {
    for i in 0..2 { state.put_rule("{source} {i}", source, :min(0)) }
  }

  for step in 0..60 {
    var after = copy state, changed = copy weights
    for edit_number in 0..=rng.below(3) {
      (source, hotel_id) = (sources[rng.below(2)], "{rng.below(4)}")
      rule_id = after.rule_ids_of(source)[rng.below(2)]
      match rng.below(10) {
        0 => {
          after.waivers.remove((hotel_id, rule_id))
          _ = changed.swap_remove((source, hotel_id, rule_id))
        }
        1 => {
          new_id = "{step} {edit_number}"
          after.put_rule(new_id, source, :min(0))
          waiving.carry(edit after, rule_id, new_id)
          after.remove_rule(rule_id)
          changed = Map.of_pairs(changed.map(((from, at, id), weight) => {
            ((from, at, if id == rule_id { new_id } else { id }), weight)
          }))
        }
        else => {
          (scope, weight) = sizes[[0, 0, 0, 0, 1, 2][rng.below(6)]]
          after.put_waiver(hotel_id, rule_id, scope)
          changed[(source, hotel_id, rule_id)] = weight
        }
      }
    }

    fits =
      sources.all(source => total_of(changed, source) <= max(60_000_000, total_of(weights, source)))
    var tx = saved_state.fake_tx("admin", Moment.epoch(), administrator_role)
    saved_state.run_rules(state, after, edit tx)
    expect (tx.broken_rule is none) == fits

    // Some that don't fit are kept too, as if they were older than the quota.
    if fits or rng.chance(0.1) {
      state = after
      weights = changed
    }
  }
}

// Draws a record, and works out from its JSON what it counts for.
fn draw_record(edit rng: random.Rng) -> (Record, Int) {
  written: List<Text> = ["0", "-2.5", "1000", "true", "false", `""`, `"é"`, `"a\n\"b"`]
  var record = Record { values: Map() }, weight = 0
  for name in [Slug("a"), "area", "window_count"] {
    if rng.chance(0.4) { continue }
    text = written[rng.below(written.size)]
    record.values[name] = json.decode<Value>(text)
    weight += name.size + text.size + 20
  }

  (record, weight)
}

test "a change to records is refused just if it grows its own hotel's past the quota" (seed: u64) {
  var rng = random.new(seed), state = State {}, weights = Map<(Text, Text, Text), Int>()
  quota = rng.below(250)
  for _ in 0..100 {
    hotel_id: Text = if rng.chance(0.5) { "paris" } else { "paris2" }
    key = (hotel_id, "type{rng.below(2)}", "{rng.below(2)}")
    (record, drawn) = draw_record(edit rng)
    is_removal = rng.chance(0.2)
    weight = if is_removal { 0 } else { drawn }
    growth = weight - (weights.get(key) else 0)
    total = weights.map((other, held) => if other.0 == hotel_id { held } else { 0 }).sum()
    fits = growth <= 0 or total + growth <= quota

    var after = copy state
    if is_removal {
      after.records.remove(key)
    } else {
      after.records.put(key, Private(hotel_id, record))
    }

    expect record_sizes_fit(state, after, quota) == fits

    // Some that don't fit are kept too, as if they were older than the quota.
    if fits or rng.chance(0.2) {
      state = after
      weights[key] = weight
    }
  }
}

test "each quota's message gives its limit" {
  quota =
    each(record_quota, record_size_quota, rule_quota, waiver_quota, waiver_size_quota, hotel_quota)
  expect quota.message.contains(" {quota.limit.with_commas()} ")
  expect value_quota.message.ends_with(" {F64(value_quota.limit) / 1e6} MB.")
}
