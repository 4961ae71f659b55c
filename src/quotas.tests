// Changes that just fit a quota, and ones that just don't. These use state.tests's helpers.
import json
import random
import ./samples { one_of }
import ./waiving

test "the group has at most 20,000 hotels" {
  count = each(20_000, 20_001)
  before = State {}
  var after = copy before
  for i in 0..count { after.hotels.put("{i}", paris) }
  expect (refusal(before, after) is none) == (count == 20_000)
}

test "a hotel has at most 20,000 records, of all types together" {
  count = each(20_000, 20_001)
  allowed = is_allowed("admin", state => {
    state.records.put(("tokyo", "room", "1"), Private("tokyo", Record { values: Map() }))
    for i in 0..count {
      state.records.put(("paris", "type{i % 2}", "{i}"), Private("paris", Record { values: Map() }))
    }
  })

  expect allowed == (count == 20_000)
}

test "a source has at most 5,000 rules" {
  count = each(5_000, 5_001)
  allowed = is_allowed("admin", state => {
    for i in 0..count { state.put_rule("{i}", :chain("inn"), :required) }
  })

  expect allowed == (count == 5_000)
}

// Returns a fixed value that counts for this much of the quota.
fn weighing(weight: Int) -> Restriction { :fixed(:text("a".repeat(weight - 22))) }

test "each source's values take at most 5 MB" {
  last = each(50_000, 50_001)
  allowed = is_allowed("admin", state => {
    for i in 0..99 { state.put_rule("{i}", :chain("inn"), weighing(50_000)) }
    state.put_rule("last", :chain("inn"), weighing(last))
    state.put_rule("another's", :chain("spa"), weighing(50_000))
  })

  expect allowed == (last == 50_000)
}

test "a source that's already over the value quota can shrink, but not grow" {
  var before = State {}
  before.put_rule("old", :group, weighing(6_000_000))
  weight = each(5_500_000, 6_000_001)
  var after = copy before
  _ = after.remove_rule("old")
  after.put_rule("new", :group, weighing(weight))
  expect (refusal(before, after) is none) == (weight == 5_500_000)
}

test "a source has room for a list of 50 names on each of the 2,500 fields that it can add" {
  names = one_of(List.filled_by(50, i => Value.text("A brand named {i}")))
  expect is_allowed("admin", state => {
    for i in 0..2_500 { state.put_rule("{i}", :chain("inn"), names) }
  })
}

test "a source has at most 1,000 waivers at a hotel" {
  count = each(1_000, 1_001)
  allowed = is_allowed("admin", state => {
    for i in 0..count {
      state.put_rule("{i}", :chain("inn"), :required)
      state.put_waiver("paris", "{i}")
    }
  })

  expect allowed == (count == 1_000)
}

// Some of these have ids that are the same, or begin the same way.
const waiving_sources: List<Source> = [
  :group,
  :chain("lux"),
  :chain("lux2"),
  :chain("fr"),
  :country("fr"),
]

test "whether a waiver fits depends only on its own source's at that hotel" (seed: u64) {
  set_time_limit(2m)
  var rng = random.new(seed), before = State {}, held = List<(Source, Text, Int)>()
  for source in waiving_sources {
    for i in 0..=1_000 { before.put_rule("{source} {i}", source, :required) }
    for hotel_id in ["paris", "paris2"] {
      before.hotels.put(hotel_id, paris)
      count = [0, 1, 999, 1_000][rng.below(4)]
      for i in 0..count { before.put_waiver(hotel_id, "{source} {i}") }
      held.push((source, hotel_id, count))
    }
  }

  // Each change grants a waiver and ends one, which makes room only for its own source and hotel.
  for (source, hotel_id, count) in held {
    (other_source, other_hotel, _) = held[rng.below(held.size)]
    var after = copy before
    after.put_waiver(hotel_id, "{source} 1000")
    after.waivers.remove((other_hotel, "{other_source} 0"))
    expect (refusal(before, after) is none)
      == (count < 1_000 or (other_source == source and other_hotel == hotel_id))
  }
}

// With `put_waiver`'s reason, a waiver with this scope counts for this much of the quota.
fn scope_weighing(weight: Int) -> Scope {
  Scope {
    allow: :values(Frozen.of(Set.of([
      Value.number(1),
      :text("é".repeat(50) + "a".repeat(weight - 381)),
    ]))),
    records: Frozen.of(Set.of([Slug("101")])),
  }
}

// The weight of each waiver, by its rule's source, its hotel and its rule's id.
type Weights = Map<(Source, Text, Text), Int>

fn total_of(weights: Weights, source: Source) -> Int {
  weights.map((key, weight) => if key.0 == source { weight } else { 0 }).sum()
}

test "a change to waivers is refused just if it grows their own source's past the quota" (
  seed: u64,
) {
  set_time_limit(2m)
  sizes = [
    (scope_weighing(12_000_000), 12_000_000),
    (scope_weighing(12_000_001), 12_000_001),
    (Scope {}, 203),
  ]
  sources: List<Source> = [:chain("fr"), :country("fr")]
  var rng = random.new(seed), state = State {}, weights = Weights()
  for hotel_id in ["0", "1", "2", "3"] { state.hotels.put(hotel_id, paris) }
  for source in sources {
    for i in 0..2 { state.put_rule("{source} {i}", source, :min(0)) }
  }

  for step in 0..60 {
    var after = copy state, changed = copy weights
    for edit_number in 0..=rng.below(3) {
      (source, hotel_id) = (sources[rng.below(2)], "{rng.below(4)}")
      rule_id = after.rule_ids_of(source)[rng.below(2)]
      match rng.below(10) {
        0 => {
          after.waivers.remove((hotel_id, rule_id))
          _ = changed.swap_remove((source, hotel_id, rule_id))
        }
        1 => {
          new_id = "{step} {edit_number}"
          after.put_rule(new_id, source, :min(0))
          waiving.carry(edit after, rule_id, new_id)
          _ = after.remove_rule(rule_id)
          changed = Map.of_pairs(changed.map(((from, at, id), weight) => {
            ((from, at, if id == rule_id { new_id } else { id }), weight)
          }))
        }
        else => {
          (scope, weight) = sizes[[0, 0, 0, 0, 1, 2][rng.below(6)]]
          after.put_waiver(hotel_id, rule_id, scope)
          changed[(source, hotel_id, rule_id)] = weight
        }
      }
    }

    fits =
      sources.all(source => total_of(changed, source) <= max(60_000_000, total_of(weights, source)))
    expect (refusal(state, after) is none) == fits

    // Some that don't fit are kept too, as if they were older than the quota.
    if fits or rng.chance(0.1) {
      state = after
      weights = changed
    }
  }
}

// Draws a record, and works out from its JSON what it counts for.
fn draw_record(edit rng: random.Rng) -> (Record, Int) {
  written: List<Text> = ["0", "-2.5", "1000", "true", "false", `""`, `"é"`, `"a\n\"b"`]
  var record = Record { values: Map() }, weight = 0
  for name in [Slug("a"), "area", "window_count"] {
    if rng.chance(0.4) { continue }
    text = written[rng.below(written.size)]
    record.values[name] = json.decode<Value>(text)
    weight += name.size + text.size + 20
  }

  (record, weight)
}

test "a change to records is refused just if it grows its own hotel's past the quota" (seed: u64) {
  var rng = random.new(seed), state = State {}, weights = Map<(Text, Text, Text), Int>()
  quota = rng.below(250)
  for _ in 0..100 {
    hotel_id: Text = if rng.chance(0.5) { "paris" } else { "paris2" }
    key = (hotel_id, "type{rng.below(2)}", "{rng.below(2)}")
    (record, drawn) = draw_record(edit rng)
    is_removal = rng.chance(0.2)
    weight = if is_removal { 0 } else { drawn }
    growth = weight - (weights.get(key) else 0)
    total = weights.map((other, held) => if other.0 == hotel_id { held } else { 0 }).sum()
    fits = growth <= 0 or total + growth <= quota

    var after = copy state
    if is_removal {
      after.records.remove(key)
    } else {
      after.records.put(key, Private(hotel_id, record))
    }

    expect record_sizes_fit(state, after, quota) == fits

    // Some that don't fit are kept too, as if they were older than the quota.
    if fits or rng.chance(0.2) {
      state = after
      weights[key] = weight
    }
  }
}

test "each quota's message gives its limit" {
  quota =
    each(record_quota, record_size_quota, rule_quota, waiver_quota, waiver_size_quota, hotel_quota)
  expect quota.message.contains(" {quota.limit.with_commas()} ")
  expect value_quota.message.ends_with(" {F64(value_quota.limit) / 1e6} MB.")
}

test "a change that breaks two quotas is refused for the first" {
  before = State {}
  var after = copy before
  for i in 0..5_001 { after.put_rule("{i}", :chain("inn"), weighing(1_000)) }
  expect refusal(before, after)?.text() == "A source can have 5,000 rules."
}
