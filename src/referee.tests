// Compares each of agreement.tests's replies with the model, and keeps the model in step with the
// writes that are accepted. Nothing here draws or sends a request.
import json
import server/scenarios { Reply }
import ./draws { Exemption }
import ./model {
  Asked, Demand, Item, Model, Office, Person, Place, Seat, Site, Slot, Waiver, allowed_by,
  can_be_met,
}

// `caller` sent the request that's being checked. `ids` has the id that the server gave each rule,
// by its label.
pub data Referee { caller: Person = :root, model: Model = Model {}, ids: Map<Text, Text> = Map() }

pub fn Referee.id(self, rule: Demand) -> Text {
  @ids.get(rule.label()) else panic("the server gave it an id")
}

// Returns whether the caller lacks this seat, and if so expects them to have been turned away.
fn Referee.is_forbidden(self, reply: Reply, seat: Seat) -> Bool {
  is_forbidden = not @model.holds(@caller, seat)
  expect (reply.status() == 403) == is_forbidden
  is_forbidden
}

// The same for a read about a hotel, which any manager may make unless it shows records.
pub fn Referee.is_unreadable(self, reply: Reply, site: Site, shows_records: Bool) -> Bool {
  if not @model.is_appointed(@caller) {
    expect_error(reply, 403, "not_appointed")
  } else if not @model.places.has(site) {
    expect_error(reply, 404, "not_found")
  } else if shows_records and not @model.oversees(@caller, site) {
    expect_error(reply, 403, "not_yours")
  } else {
    return false
  }

  true
}

fn label_of(view: json.Node) -> Text {
  words = ["source", "type", "field", "restriction"].map(name => view.at(name).text())
  words.join(" ") + " " + view.at("value").json()
}

fn allowance_of(view: json.Node) -> Text { view.get("allow")?.json() else "" }

fn expect_rules(views: json.Node, rules: [Demand]) {
  expect views.list(view => "{label_of(view)} {allowance_of(view)}").sorted()
    == rules.map(rule => "{rule.label()} {rule.allow else ""}").sorted()
}

// Where a reply has counts, they're only for a caller who oversees the hotel.
fn Referee.expect_granted(self, views: [json.Node], waivers: [Waiver], has_counts: Bool) {
  shown = views.map(view => {
    (records, count) = (view.get("records")?.json(), view.get("needed_by")?.json())
    "{label_of(view.at("rule"))} {allowance_of(view)} {records else ""} {count else ""}"
  })

  granted = waivers.map(waiver => {
    records = waiver.records.map(ids => json.encode(ids))
    is_counted = has_counts and @model.oversees(@caller, waiver.site)
    count = if is_counted { "{@model.needed_by(waiver)}" } else { "" }
    "{waiver.rule.label()} {waiver.allow?.json() else ""} {records else ""} {count}"
  })

  expect shown.sorted() == granted.sorted()
}

pub fn expect_error(reply: Reply, status: Int, code: Str) {
  expect reply.status() == status and reply.text_at("error") == code
}

fn expect_refusal(reply: Reply, status: Int, code: Str, rules: [Demand]) {
  expect_error(reply, status, code)
  expect_rules(json.parse(reply.body).at("rules"), rules)
}

// Returns the rules that a clash names, which are shown as they were set.
fn clashing(clash: json.Node, changed: Model) -> List<Demand> {
  labels = clash.at("rules").list(label_of)
  named = changed.demands.filter(rule => labels.has(rule.label()))
  expect_rules(clash.at("rules"), named)
  named
}

fn clash_with_all_essential(rules: [Demand]) -> Bool {
  not can_be_met(rules) and rules.all(rule => can_be_met(rules.filter(other => other != rule)))
}

// Each hotel that would be stuck is named for that field. A clash is shown once, with just the
// hotels that inherit its rules and can't meet them. In one of those, each rule is essential.
fn expect_clashes(reply: Reply, changed: Model) {
  var reported = Set<(Site, Slot)>(), shown = List<List<Demand>>()
  body = json.parse(reply.body)
  for clash in body.at("clashes").items() {
    named = clashing(clash, changed)
    expect not shown.has(named)
    shown.push(named)

    slot = named[0].slot
    bound = Site.all.filter(site => {
      named.all(rule => changed.inherited(site, slot).has(rule))
        and not can_be_met(changed.after_waivers(site, named))
    })

    expect bound.any(site => {
      left = changed.after_waivers(site, named)
      left.size == named.size and clash_with_all_essential(left)
    })

    expect clash.at("hotels").list(hotel => hotel.text())
      == bound.map(site => Text(site.name)).sorted()
    for site in bound { reported.add((site, slot)) }
  }

  expect reported == Set.of(changed.stuck())
  expect not body.at("has_more_clashes").bool()
}

// The server has to take a change just when it leaves every hotel able to comply.
fn Referee.adopt(edit self, reply: Reply, status: Int, take changed: Model) {
  if changed.stuck().is_empty() {
    expect reply.status() == status
    @model = changed
  } else {
    expect_error(reply, 409, "clash")
    expect_clashes(reply, changed)
  }
}

pub fn Referee.check_demands(
  edit self,
  reply: Reply,
  office: Office,
  slot: Slot,
  asked: Asked,
  exemptions: [Exemption],
) {
  if @is_forbidden(reply, :office(office)) { return }
  wanted = asked.demands(office, slot)
  inherited = if office is :group { none } else { @model.sort_from(:group, slot) }
  sort = (asked.sort else inherited) else return expect_error(reply, 422, "kind_needed")
  if not asked.suits(sort) { return expect_error(reply, 422, "wrong_kind") }
  widened = @model.widened(office, slot, asked)
  if not widened.is_empty() { return expect_refusal(reply, 422, "widens", widened) }

  var changed = @model.with_demands(office, slot, wanted)
  for exemption in exemptions {
    rule = wanted.first_where(rule => rule.aspect == exemption.restriction)
      else return expect_error(reply, 422, "unknown_rule")
    if not @model.places.has(exemption.hotel) { return expect_error(reply, 422, "unknown_hotel") }
    waiver = Waiver {
      site: exemption.hotel,
      rule,
      allow: exemption.allow,
      records: exemption.records,
    }

    if changed.grant(waiver) is some(code) { return expect_error(reply, 422, code) }
  }

  with_group = changed.own(:group, slot) + wanted
  if not changed.stuck().is_empty() {
    @adopt(reply, 200, changed)
  } else if not can_be_met(with_group) and not @model.is_only_loosened_by(wanted) {
    expect_error(reply, 409, "clash")
    expect reply.int_at("clashes.size") == 1 and reply.json_at("clashes.0.hotels") == "[]"
    named = clashing(json.parse(reply.body).at("clashes").item(0), changed)
    expect named.all(rule => with_group.has(rule)) and clash_with_all_essential(named)
  } else {
    expect reply.status() == 200
    @note_amendment(json.parse(reply.body), wanted, changed)
    @model = changed
  }
}

// Just the rules that were there already keep their ids. The others' waivers end, or pass to a rule
// that loosens them.
fn Referee.note_amendment(edit self, body: json.Doc, wanted: [Demand], changed: Model) {
  @expect_waivers(
    body.at("ended_waivers"),
    @model.waivers.filter(waiver => {
      not changed.demands.has(waiver.rule) and not wanted.any(new => new.loosens(waiver.rule))
    }),
  )

  expect_rules(body.at("rules"), wanted)
  for view in body.at("rules").items() {
    (label, id) = (label_of(view), view.at("id").text())
    expect (@ids.get(label) == id) == @model.demands.any(rule => rule.label() == label)
    @ids[label] = id
  }

  @expect_waivers(body.at("carried_waivers"), @model.carried_to(wanted))
}

fn Referee.expect_waivers(self, shown: json.Node, waivers: [Waiver]) {
  expect shown.list(waiver => "{waiver.at("hotel").text()} {waiver.at("rule").text()}").sorted()
    == waivers.map(waiver => "{waiver.site.name} {@id(waiver.rule)}").sorted()
}

// The group can't withdraw a field while an office has rules about it but no kind of its own.
pub fn Referee.check_withdrawal(edit self, reply: Reply, office: Office, slot: Slot) {
  if @is_forbidden(reply, :office(office)) { return }
  if @model.own(office, slot).is_empty() { return expect_error(reply, 404, "not_found") }
  stranded =
    @model.demands.filter(rule => rule.slot == slot and @model.sort_from(rule.office, slot) is none)
  if office is :group and not stranded.is_empty() {
    return expect_refusal(reply, 409, "field_in_use", stranded)
  }

  @adopt(reply, 204, @model.with_demands(office, slot, []))
}

pub fn Referee.check_placing(edit self, reply: Reply, site: Site, place: Place) {
  if @is_forbidden(reply, :office(:group)) { return }
  moved = @model.with_hotel(site, place)
  if reply.status() < 300 { @expect_ended(json.parse(reply.body), moved) }
  @adopt(reply, if @model.places.has(site) { 200 } else { 201 }, moved)
}

// A reply about a move lists just the waivers that are there now, and are gone once it's made.
fn Referee.expect_ended(self, body: json.Doc, moved: Model) {
  ended = @model.waivers.filter(waiver => not moved.waivers.has(waiver))
  @expect_waivers(body.at("ended_waivers"), ended)
}

pub fn Referee.check_hotel_removal(edit self, reply: Reply, site: Site) {
  if @is_forbidden(reply, :office(:group)) { return }
  if not @model.places.has(site) { return expect_error(reply, 404, "not_found") }
  @adopt(reply, 204, @model.without_hotel(site))
}

pub fn Referee.check_grant(edit self, reply: Reply, waiver: Waiver) {
  Waiver { site, rule, .. } = waiver
  if @is_forbidden(reply, :office(rule.office)) { return }
  if not @model.places.has(site) { return expect_error(reply, 404, "not_found") }

  var changed = copy @model
  if changed.grant(waiver) is some(code) { return expect_error(reply, 422, code) }
  @adopt(reply, if @model.waiver(site, rule) is none { 201 } else { 200 }, changed)
  if reply.status() < 300 {
    @expect_granted([json.parse(reply.body).root()], [waiver], has_counts: true)
  }
}

pub fn Referee.check_revoking(edit self, reply: Reply, waiver: Waiver) {
  if @is_forbidden(reply, :office(waiver.rule.office)) { return }
  @adopt(reply, 204, Model { ..@model, waivers: @model.waivers.filter(other => other != waiver) })
}

pub fn Referee.check_saving(edit self, reply: Reply, item: Item) {
  if @is_forbidden(reply, :hotel(item.site)) { return }
  if not @model.places.has(item.site) { return expect_error(reply, 404, "not_found") }
  unknown = item.values.keys().filter(slot => not @model.demands.any(rule => rule.slot == slot))
  if not unknown.is_empty() {
    expect_error(reply, 422, "unknown_fields")
    expect reply.json_at("fields") == json.encode(unknown.map(slot => Text(slot.field)))
    return
  }

  broken = @model.broken_by(item)
  if not broken.is_empty() { return expect_refusal(reply, 422, "breaks_rules", broken) }
  others = @model.items.filter(other => other.path() != item.path())
  expect reply.status() == if others.size == @model.items.size { 201 } else { 200 }
  @model.items = others + [item]
}

pub fn Referee.check_item_removal(edit self, reply: Reply, item: Item) {
  if @is_forbidden(reply, :hotel(item.site)) { return }
  expect reply.status() == 204
  @model.items.retain(other => other != item)
}

// The request dismissed the person if they held the seat, and otherwise appointed them.
pub fn Referee.check_seat_change(edit self, reply: Reply, person: Person, seat: Seat) {
  if @is_forbidden(reply, :office(:group)) { return }
  if seat is :hotel(site) and not @model.places.has(site) {
    return expect_error(reply, 404, "not_found")
  }

  expect reply.status() == 204
  is_held = @model.holds(person, seat)
  @model.seats.retain(other => other != (person, seat))
  if not is_held { @model.seats.push((person, seat)) }
}

// Someone who has lost no seat since their last write gets the same reply to a repeat of it, less
// any count for a hotel that they no longer oversee.
pub fn Referee.check_repeat(self, repeated: Reply, first: Reply, path: Str) {
  is_hidden = Site.all.any(site => {
    path.starts_with("/hotels/{site.name}/waivers/") and not @model.oversees(@caller, site)
  })

  (uncounted, count) = first.body.cut_text(`,"needed_by":`)
  expected = if is_hidden and count is not none { uncounted + "}" } else { first.body }
  expect repeated.status() == first.status() and repeated.body == expected
}

pub fn Referee.check_waivers(self, reply: Reply, site: Site) {
  if @is_unreadable(reply, site, false) { return }
  @expect_granted(
    json.parse(reply.body).at("items").items().list(),
    @model.waivers.filter(waiver => waiver.site == site),
    has_counts: true,
  )
}

pub fn Referee.check_records(self, reply: Reply, site: Site, record_type: Str) {
  if @is_unreadable(reply, site, true) { return }
  own = @model.items.filter(item => item.site == site and item.record_type == record_type)
  expect json.parse(reply.body)
      .at("items")
      .list(item => "{item.at("id").text()} {item.at("values").json()}")
    == own.map(item => "{item.id} {item.values_json()}").sorted()
}

pub fn Referee.check_standard(self, reply: Reply, site: Site, record_type: Str, id: Text?) {
  if @is_unreadable(reply, site, false) { return }
  body = json.parse(reply.body)
  for slot in Slot.all.filter(slot => slot.record_type == record_type) {
    shown = body.at("fields").at(slot.field)
    inherited = @model.inherited(site, slot)
    expect shown.has_value() == not inherited.is_empty()
    if inherited.is_empty() { continue }

    expect_combination(shown, @model.binding(site, slot, id))
    @expect_granted(
      shown.at("waivers").items().list(),
      inherited.filter_map(rule => @model.waiver(site, rule)),
      has_counts: false,
    )
  }
}

fn expect_combination(shown: json.Node, binding: [Demand]) {
  expect_rules(shown.at("rules"), binding.map(rule => Demand { ..rule, allow: none }))
  expect shown.at("required").bool() == binding.any(rule => rule.aspect == "required")
  expect shown.at("has_possible_value").bool() == not allowed_by(binding).is_empty()

  // The combined kind, minimum and maximum are each the one that allows just what they all do.
  for aspect in ["kind", "min", "max"] {
    alike = binding.filter(rule => rule.aspect == aspect)
    tightest = alike.first_where(rule => rule.allowed == allowed_by(alike))
    expected = match aspect {
      "min" => tightest?.allowed.first().map(sample => Text(sample.json))
      "max" => tightest?.allowed.last().map(sample => Text(sample.json))
      else => tightest?.json
    }

    expect shown.get(aspect)?.json() == expected
  }

  has_list = binding.any(rule => rule.aspect is "choices" | "fixed")
  expect shown.at("choices").opt_list(choice => choice.json())?.sorted()
    == if has_list {
      some(allowed_by(binding).map(sample => Text(sample.json)).sorted())
    } else {
      none
    }
}

// Returns the page of failing records in the preview for a chain, or else in today's report.
pub fn failures_in(body: json.Doc, chain: Office?) -> json.Node {
  if chain is none { body.root() } else { body.at("failing") }
}

pub fn Referee.check_report(self, pages: [Reply], site: Site, chain: Office?) {
  place = @model.places[site]
  proposed = @model.with_hotel(site, Place { ..place, chain: chain else place.chain })
  var shown = List<Text>()
  for reply in pages {
    body = json.parse(reply.body)
    if chain is not none {
      expect body.at("can_rebrand").bool() == proposed.stuck().is_empty()
      expect_clashes(reply, proposed)
      @expect_ended(body, proposed)
    }

    page = failures_in(body, chain)
    for item in page.at("items").items() { shown.push(failure_of(item, page.at("rules"))) }
  }

  failing =
    @model.items.filter(item => item.site == site and not proposed.broken_by(item).is_empty())
  expect shown
    == failing
      .map(item => {
        broken = proposed.broken_by(item)
          .map(rule => "{rule.slot.field}: {rule.label()} {rule.allow else ""}")
        "{item.record_type} {item.id} {not @model.broken_by(item).is_empty()} {broken.sorted()}"
      })
      .sorted()
}

fn failure_of(item: json.Node, rules: json.Node) -> Text {
  broken = item.at("violations").list(violation => {
    label = label_of(rules.at(violation.at("rule").text()))
    "{violation.at("field").text()}: {label} {allowance_of(violation)}"
  })

  "{item.at("type").text()} {item.at("id").text()} {item.at("fails_today").bool()} {broken.sorted()}"
}
