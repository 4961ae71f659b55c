// Each quota, with its figure and how it's counted. This is a part of `state` because two of them
// count records, which no other module can reach.
part of state

// A change that would go past `limit` gets 409 with `message`. The store only takes a literal for
// that, so it can't be made from the limit, and quotas.tests checks that the two agree.
type Quota { name: Literal, limit: Int, message: Literal }

// A change that breaks several is refused for the first.
fn guard_quotas(before: State, after: State, edit tx: Tx) {
  gains = waiver_gains(before, after)
  record_quota.guard(edit tx, limit => records_fit(before, after, limit))
  record_size_quota.guard(edit tx, limit => record_sizes_fit(before, after, limit))
  rule_quota.guard(edit tx, limit => rules_fit(before, after, limit))
  value_quota.guard(edit tx, limit => values_fit(before, after, limit))
  waiver_quota.guard(edit tx, limit => waivers_fit(after, gains, limit))
  waiver_size_quota.guard(edit tx, limit => waiver_sizes_fit(after, gains, limit))
  hotel_quota.guard(edit tx, limit => hotels_fit(after, limit))
}

fn Quota.guard(self, edit tx: Tx, fits: fn(Int) -> Bool) {
  tx.guard_rule(@name, fits(@limit), message: @message)
}

// Whoever saved more before there was a quota on its size may make any change that doesn't add to
// it. `total` can be slow to work out, so it's only asked for after a gain.
fn size_fits(gain: Int, limit: Int, total: fn() -> Int) -> Bool { gain <= 0 or total() <= limit }

// A hotel's records, of all types together.
const record_quota = Quota {
  name: "the record quota",
  limit: 20_000,
  message: "A hotel can have 20,000 records.",
}

fn records_fit(before: State, after: State, limit: Int) -> Bool {
  after.records.all_new_values(
    before.records,
    row => row.owner,
    hotel_id => { after.records.count_under(hotel_id) <= limit },
  )
}

// The weight of a hotel's records.
const record_size_quota = Quota {
  name: "the record size quota",
  limit: 50_000_000,
  message: "A hotel's records can take 50,000,000 bytes.",
}

fn record_sizes_fit(before: State, after: State, limit: Int) -> Bool {
  after.records.all_changes(before.records, ((hotel_id, _, _), _, saved) => {
    if saved is none { return true }
    total = after.records.sum_by(it => it.weight, hotel_id)
    size_fits(total - before.records.sum_by(it => it.weight, hotel_id), limit, () => total)
  })
}

fn record_weight(record: Record) -> Int {
  record.values.map((name, value) => name.size + value_weight(value)).sum()
}

// A value in a record or a rule counts as its JSON, and this many bytes for being a value at all.
const value_overhead = 20

fn value_weight(value: Value) -> Int { value.to_json().json().size + value_overhead }

// A source's rules, on all types together.
const rule_quota = Quota {
  name: "the rule quota",
  limit: 5_000,
  message: "A source can have 5,000 rules.",
}

fn rules_fit(before: State, after: State, limit: Int) -> Bool {
  after.standards.all_new_values(
    before.standards,
    rule => rule.source,
    source => {
      after.standards.all_by(it => it.place).under("{source}").count() <= limit
    },
  )
}

// The weight of the values that a source's rules list or fix. A hotel's standard, a report and a
// refusal may each have all of three sources' values.
const value_quota = Quota {
  name: "the value quota",
  limit: 5_000_000,
  message: "A source's choices and fixed values can take 5 MB.",
}

fn values_fit(before: State, after: State, limit: Int) -> Bool {
  after.standards.all_new_values(
    before.standards,
    rule => rule.source,
    source => {
      total = after.standards.sum_by(it => it.weight, "{source}")
      size_fits(total - before.standards.sum_by(it => it.weight, "{source}"), limit, () => total)
    },
  )
}

fn restriction_weight(restriction: Restriction) -> Int {
  match restriction {
    :choices(listed) => listed.map(choice => value_weight(choice)).sum()
    :fixed(only) => value_weight(only)
    :kind(_) | :required | :min(_) | :max(_) => 0
  }
}

// A source's waivers at one hotel.
const waiver_quota = Quota {
  name: "the waiver quota",
  limit: 1_000,
  message: "A source can have 1,000 waivers at each hotel.",
}

// Counting means trying each of the source's rules, so it's only done where the source has gained
// waivers, and the hotel has more than the limit from all its sources together.
fn waivers_fit(after: State, gains: Map<Source, WaiverGain>, limit: Int) -> Bool {
  gains.all((source, gain) => {
    crowded = gain.count_by_hotel.keys().filter(hotel_id => {
      gain.count_by_hotel[hotel_id] > 0 and after.waivers.count_under(hotel_id) > limit
    })

    if crowded.is_empty() { return true }
    rule_ids = after.rule_ids_of(source)
    crowded.all(hotel_id => rule_ids.count(id => after.waivers.has((hotel_id, id))) <= limit)
  })
}

// The weight of a source's waivers, at all hotels together. This is what lets a server with 1 GB
// hold one source's waivers, and carry them all.
const waiver_size_quota = Quota {
  name: "the waiver size quota",
  limit: 60_000_000,
  message: "A source's waivers can take 60,000,000 bytes, at all hotels together.",
}

fn waiver_sizes_fit(after: State, gains: Map<Source, WaiverGain>, limit: Int) -> Bool {
  gains.all((source, gain) => {
    size_fits(gain.weight, limit, () => {
      after.rule_ids_of(source).sum(id => after.waivers.sum_by(it => it.rule, id))
    })
  })
}

// A waiver counts as the bytes of its texts, and this many more for itself and for each id or value
// in its lists.
const waiver_overhead = 200
const list_item_overhead = 25

// This is worked out whenever a waiver is stored, loaded or removed, so unlike `value_weight` it
// writes no JSON.
fn waiver_weight(waiver: Waiver) -> Int {
  var weight = waiver_overhead + waiver.reason.size
  if waiver.scope.records is some(ids) {
    weight += ids.map(id => list_item_overhead + id.size).sum()
  }

  if waiver.scope.allow is some(:values(extra)) {
    weight += extra.map(value => list_item_overhead + text_size(value)).sum()
  }

  weight
}

fn text_size(value: Value) -> Int {
  if value is :text(text) { text.size } else { 0 }
}

// What a change adds to one source's waivers. These are negative where it takes some away.
type WaiverGain { count_by_hotel: Map<Text, Int> = Map(), weight: Int = 0 }

// A waiver counts against its rule's source, whoever grants it.
fn waiver_gains(before: State, after: State) -> Map<Source, WaiverGain> {
  var gains = Map<Source, WaiverGain>()
  _ = after.waivers.all_changes(before.waivers, ((hotel_id, rule_id), former, granted) => {
    rule = (after.standards.get(rule_id) else before.standards.get(rule_id)) else return true
    edit gain = gains.get_or_insert(rule.source, WaiverGain {})
    gain.count_by_hotel.get_or_insert(hotel_id, 0) += Int(former is none) - Int(granted is none)
    if granted is some(waiver) { gain.weight += waiver_weight(waiver) }
    if former is some(waiver) { gain.weight -= waiver_weight(waiver) }
    true
  })

  gains
}

// The group's hotels.
const hotel_quota = Quota {
  name: "the hotel quota",
  limit: 20_000,
  message: "A group can have 20,000 hotels.",
}

fn hotels_fit(after: State, limit: Int) -> Bool { after.hotels.size() <= limit }
