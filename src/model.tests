// A plain model of the service, which shares no code with it. It holds each rule as the sample
// values that it allows. agreement.tests compares it with the server.
import json

pub type Sort = integer | decimal | text | boolean

// The numbers are in order. Their ends are whole, so any rules made of these that can be met are
// met by one of these.
pub table Sample | json: Str | sort: Sort {
  zero           | "0"       | :integer
  half           | "0.5"     | :decimal
  one            | "1"       | :integer
  one_and_half   | "1.5"     | :decimal
  two            | "2"       | :integer
  three          | "3"       | :integer
  king           | `"king"`  | :text
  twin           | `"twin"`  | :text
  digit          | `"1"`     | :text
  yes            | "true"    | :boolean
  no             | "false"   | :boolean
}

pub fn Sort.samples(self) -> List<Sample> {
  Sample.all.filter(sample => sample.sort == self or (self is :decimal and sample.sort is :integer))
}

// The fields. Two types have one of the same name.
pub table Slot | record_type: Str | field: Str | usual: Sort {
  room_size    | "room"           | "size"     | :decimal
  room_bed     | "room"           | "bed"      | :text
  spa_size     | "spa"            | "size"     | :integer
  spa_open     | "spa"            | "open"     | :boolean
}

pub const record_types: List<Text> = ["room", "spa"]

// A chain and a country share the id "fr".
pub table Office | source: Str  | id: Str {
  group          | "group"      | ""
  lux            | "chain:lux"  | "lux"
  inn            | "chain:fr"   | "fr"
  france         | "country:fr" | "fr"
  japan          | "country:jp" | "jp"
}

pub const chains: List<Office> = [:lux, :inn]
pub const countries: List<Office> = [:france, :japan]

pub type Site = paris | paris2 | nice | osaka

pub data Place { chain: Office?, country: Office }

pub fn Place.is_under(self, office: Office) -> Bool {
  office is :group or @chain == office or @country == office
}

// `json` is the rule's value. A rule that's asked for again with the same value is the same rule.
// In a copy that has an allowance, `allow` is the allowance's JSON and `allowed` has its samples
// too.
pub data Demand {
  office: Office,
  slot: Slot,
  aspect: Text,
  json: Text,
  allowed: List<Sample>,
  allow: Text? = none,
}

pub fn Demand.label(self) -> Text {
  "{@office.source} {@slot.record_type} {@slot.field} {@aspect} {@json}"
}

pub fn Demand.passes(self, value: Sample?) -> Bool {
  if value is some(sample) { @allowed.has(sample) } else { @aspect != "required" }
}

// It's the same office's bound or list on the same field, and allows all that `former` does and
// more.
pub fn Demand.loosens(self, former: Demand) -> Bool {
  (@office, @slot, @aspect) == (former.office, former.slot, former.aspect)
    and @aspect is "min" | "max" | "choices"
    and former.allowed.all(sample => @allowed.has(sample))
    and @allowed.any(sample => not former.allowed.has(sample))
}

pub fn allowed_by(rules: [Demand]) -> List<Sample> {
  Sample.all.filter(sample => rules.all(rule => rule.passes(sample)))
}

pub fn can_be_met(rules: [Demand]) -> Bool {
  rules.all(rule => rule.passes(none)) or not allowed_by(rules).is_empty()
}

// What a manager sends for one field.
pub data Asked {
  sort: Sort?,
  required: Bool?,
  min: Sample?,
  max: Sample?,
  choices: List<Sample>?,
  fixed: Sample?,
}

pub fn Asked.demands(self, office: Office, slot: Slot) -> List<Demand> {
  numbers = Sort.decimal.samples()
  var parts = List<(Text, Text, List<Sample>)>()
  if @sort is some(sort) { parts.push(("kind", "\"{sort.name}\"", sort.samples())) }
  if @required == true {
    parts.push(("required", "true", Sample.all.filter(_ => true)))
  }

  if @min is some(least) {
    parts.push(("min", least.json, numbers.filter(n => Int(n) >= Int(least))))
  }

  if @max is some(most) {
    parts.push(("max", most.json, numbers.filter(n => Int(n) <= Int(most))))
  }

  if @choices is some(listed) { parts.push(("choices", json_list(listed), listed)) }
  if @fixed is some(only) { parts.push(("fixed", only.json, [only])) }
  parts.map(((aspect, json, allowed)) => Demand { office, slot, aspect, json, allowed })
}

pub fn json_list(samples: [Sample]) -> Text {
  "[" + samples.map(sample => sample.json).join(",") + "]"
}

pub fn Asked.suits(self, sort: Sort) -> Bool {
  (sort is :integer | :decimal or (@min is none and @max is none))
    and (@choices else []).all(choice => sort.samples().has(choice))
    and (if @fixed is some(only) { sort.samples().has(only) } else { true })
}

pub type Extra = one(Sample) | several(List<Sample>)

pub fn Extra.json(self) -> Text {
  match self {
    :one(sample) => sample.json
    :several(samples) => json_list(samples)
  }
}

// Returns what it permits, or none if it doesn't suit this aspect of a field of this sort.
fn Extra.samples(self, aspect: Str, sort: Sort) -> List<Sample>? {
  numbers = Sort.decimal.samples()
  match self {
    :one(bound) if numbers.has(bound) and sort is :integer | :decimal => match aspect {
      "min" => numbers.filter(n => Int(n) >= Int(bound))
      "max" => numbers.filter(n => Int(n) <= Int(bound))
      else => none
    }
    :several(listed) if aspect is "choices" | "fixed" => if listed.all(
      sample => sort.samples().has(sample)
    ) {
      listed
    } else {
      none
    }
    else => none
  }
}

// `added` is what `allow` permits.
pub data Waiver {
  site: Site,
  rule: Demand,
  allow: Extra? = none,
  records: List<Text>? = none,
  added: List<Sample> = [],
}

pub data Item { site: Site, record_type: Text, id: Text, values: Map<Slot, Sample> }

pub fn Item.values_json(self) -> Text {
  var values = json.object()
  for slot, sample in @values { values = values.raw(slot.field, sample.json) }
  values.finish()
}

pub fn Item.path(self) -> Text { "/hotels/{@site.name}/records/{@record_type}/{@id}" }

// Root is the administrator.
pub type Person = root | ann | bob | cat | dan

pub type Seat = office(Office) | hotel(Site)

pub data Model {
  seats: List<(Person, Seat)> = [],
  demands: List<Demand> = [],
  places: Map<Site, Place> = Map(),
  waivers: List<Waiver> = [],
  items: List<Item> = [],
}

pub fn Model.holds(self, person: Person, seat: Seat) -> Bool {
  person is :root or @seats.has((person, seat))
}

pub fn Model.is_appointed(self, person: Person) -> Bool {
  person is :root or @seats.any(((holder, _)) => holder == person)
}

pub fn Model.oversees(self, person: Person, site: Site) -> Bool {
  place = @places.get(site) else return false
  @holds(person, :hotel(site))
    or Office.all.any(office => place.is_under(office) and @holds(person, :office(office)))
}

pub fn Model.own(self, office: Office, slot: Slot) -> List<Demand> {
  @demands.filter(rule => rule.office == office and rule.slot == slot)
}

pub fn Model.sort_from(self, office: Office, slot: Slot) -> Sort? {
  rule = try @own(office, slot).first_where(rule => rule.aspect == "kind")
  Sort.all.first_where(sort => sort.samples() == rule.allowed)
}

pub fn Model.waiver(self, site: Site, rule: Demand) -> Waiver? {
  @waivers.first_where(waiver => waiver.site == site and waiver.rule == rule)
}

// Returns what's left of these rules for one record, or for one that no waiver names.
pub fn Model.after_waivers(self, site: Site, rules: [Demand], id: Text? = none) -> List<Demand> {
  rules.filter_map(rule => {
    waiver = @waiver(site, rule) else return rule
    if waiver.records is some(named) and not named.any(other => other == id) { return rule }
    allow = try waiver.allow
    allowed = Sample.all.filter(sample => rule.allowed.has(sample) or waiver.added.has(sample))
    Demand { ..rule, allowed, allow: allow.json() }
  })
}

pub fn Model.inherited(self, site: Site, slot: Slot) -> List<Demand> {
  place = @places.get(site) else return []
  @demands.filter(rule => rule.slot == slot and place.is_under(rule.office))
}

pub fn Model.binding(self, site: Site, slot: Slot, id: Text? = none) -> List<Demand> {
  @after_waivers(site, @inherited(site, slot), id)
}

// Adds or replaces a waiver, or else returns the code that it's refused with.
pub fn Model.grant(edit self, take waiver: Waiver) -> Text? {
  rule = waiver.rule
  if rule.aspect == "kind" { return "not_waivable" }
  if waiver.allow is some(allow) {
    sort =
      @sort_from(rule.office, rule.slot) else @sort_from(:group, rule.slot) else panic("no kind")
    waiver.added = allow.samples(rule.aspect, sort) else return "wrong_kind"
    if waiver.added.all(sample => rule.allowed.has(sample)) { return "not_looser" }
  }

  @waivers.retain(other => other.site != waiver.site or other.rule != rule)
  @waivers.push(waiver)
  none
}

pub const record_ids: List<Text> = ["0", "1", "2", "3"]

// Returns each hotel's required fields that have no possible value, for any record at all.
pub fn Model.stuck(self) -> List<(Site, Slot)> {
  Site.all.flat_map(site => {
    Slot.all
      .filter(slot => {
        not can_be_met(@binding(site, slot))
          or record_ids.any(id => not can_be_met(@binding(site, slot, id)))
      })
      .map(slot => (site, slot))
  })
}

// Returns the group's rules that an office would widen. A value may stay in the office's list.
pub fn Model.widened(self, office: Office, slot: Slot, asked: Asked) -> List<Demand> {
  if office is :group { return [] }
  added = asked.demands(office, slot).filter(rule => not @demands.has(rule))
  listed = @own(office, slot).first_where(rule => rule.aspect == "choices")?.allowed else []
  @own(:group, slot).filter(base => {
    (base.aspect == "required" and asked.required == false) or added.any(new => {
      offered = new.allowed.filter(sample => new.aspect != "choices" or not listed.has(sample))
      (new.aspect is "choices" | "fixed" or new.aspect == base.aspect)
        and offered.any(sample => not base.allowed.has(sample))
    })
  })
}

// Some rule is loosened, and there's no other new one.
pub fn Model.is_only_loosened_by(self, wanted: [Demand]) -> Bool {
  added = wanted.filter(rule => not @demands.has(rule))
  not added.is_empty() and added.all(new => @demands.any(former => new.loosens(former)))
}

pub fn Model.carried_to(self, wanted: [Demand]) -> List<Waiver> {
  @waivers.filter_map(waiver => {
    Waiver { ..waiver, rule: try wanted.first_where(new => new.loosens(waiver.rule)) }
  })
}

pub fn Model.with_demands(self, office: Office, slot: Slot, wanted: [Demand]) -> Model {
  demands = @demands.filter(rule => rule.office != office or rule.slot != slot) + wanted
  kept = @waivers.filter(waiver => demands.has(waiver.rule))
  Model { ..self, demands, waivers: kept + @carried_to(wanted) }
}

// A hotel loses its waivers from an office that it leaves.
pub fn Model.with_hotel(self, site: Site, place: Place) -> Model {
  var moved = copy self
  if @places.get(site) is some(former) {
    moved.waivers.retain(waiver => {
      waiver.site != site
        or place.is_under(waiver.rule.office)
        or not former.is_under(waiver.rule.office)
    })
  }

  moved.places[site] = place
  moved
}

pub fn Model.without_hotel(self, site: Site) -> Model {
  var rest = copy self
  _ = rest.places.swap_remove(site)
  rest.waivers.retain(waiver => waiver.site != site)
  rest.seats.retain(((_, seat)) => seat != :hotel(site))
  rest.items.retain(item => item.site != site)
  rest
}

// Counts the hotel's records that break the waiver's rule as it's set, and meet it with the waiver.
pub fn Model.needed_by(self, waiver: Waiver) -> Int {
  rule = waiver.rule
  @items.count(item => {
    value = item.values.get(rule.slot)
    (item.site, item.record_type) == (waiver.site, rule.slot.record_type)
      and not rule.passes(value)
      and @after_waivers(item.site, [rule], item.id).all(left => left.passes(value))
  })
}

pub fn Model.broken_by(self, item: Item) -> List<Demand> {
  Slot.all.filter(slot => slot.record_type == item.record_type).flat_map(slot => {
    @binding(item.site, slot, item.id).filter(rule => not rule.passes(item.values.get(slot)))
  })
}
