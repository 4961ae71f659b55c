// Sends random requests to the whole server, and compares each reply with model.tests.
import json { Json }
import server/scenarios { Reply, TestClient, kill, start }
import ./draws { Draws, Exemption }
import ./model {
  Asked, Demand, Extra, Item, Model, Office, Person, Place, Sample, Seat, Site, Slot, Sort, Waiver,
  allowed_by, can_be_met, chains, countries, record_ids, record_types,
}
import ./scenes { id_of, log_in, sign_up, with_server }

// A write that was saved, and the client that sent it, who still has its idempotency key.
data Write { client: TestClient, path: Text, body: Text, reply: Reply }

fn Write.repeat(self) -> Reply { @client.put(@path, @body) }

// `ids` has the id that the server gave each rule, by its label.
type Run {
  clients: List<TestClient>,
  draws: Draws,
  caller: Person = :root,
  model: Model = Model {},
  ids: Map<Text, Text> = Map(),
  last_asked: Map<(Office, Slot), Asked> = Map(),
  key_count: Int = 0,
  last_writes: Map<Person, Write> = Map(),
}

fn Run.client(self) -> TestClient { @clients[Int(@caller)] }

fn Run.put(edit self, path: Str, body: Str) -> Reply {
  @key_count += 1
  client = @client().with_header("idempotency-key", "{@key_count}")
  reply = client.put(path, body)
  if reply.status() < 300 { @last_writes[@caller] = Write { client, path, body, reply } }
  reply
}

// Has someone who holds this seat make the next request, unless this step is anyone's to try.
fn Run.pick_caller(edit self, seat: Seat) {
  holders = Person.all.filter(person => @model.holds(person, seat))
  @caller = @draws.maybe(0.2, Person.all) else @draws.pick(holders)
}

// Returns whether the caller lacks this seat, and if so expects them to have been turned away.
fn Run.is_forbidden(self, reply: Reply, seat: Seat) -> Bool {
  is_forbidden = not @model.holds(@caller, seat)
  expect (reply.status() == 403) == is_forbidden
  is_forbidden
}

// The same for a read about a hotel, which any manager may make unless it shows records.
fn Run.is_unreadable(self, reply: Reply, site: Site, shows_records: Bool) -> Bool {
  if not @model.is_appointed(@caller) {
    expect_error(reply, 403, "not_appointed")
  } else if not @model.places.has(site) {
    expect_error(reply, 404, "not_found")
  } else if shows_records and not @model.oversees(@caller, site) {
    expect_error(reply, 403, "not_yours")
  } else {
    return false
  }

  true
}

fn Run.id(self, rule: Demand) -> Text {
  @ids.get(rule.label()) else panic("the server gave it an id")
}

fn label_of(view: json.Node) -> Text {
  words = ["source", "type", "field", "restriction"].map(name => view.at(name).text())
  words.join(" ") + " " + view.at("value").json()
}

fn allowance_of(view: json.Node) -> Text { view.get("allow")?.json() else "" }

fn expect_rules(views: json.Node, rules: [Demand]) {
  expect views.list(view => "{label_of(view)} {allowance_of(view)}").sorted()
    == rules.map(rule => "{rule.label()} {rule.allow else ""}").sorted()
}

// The members that a waiver is sent with and shown with, beside its reason.
fn scope_of(take body: json.Writer, allow: Extra?, records: List<Text>?) -> json.Writer {
  if allow is some(extra) { body = body.raw("allow", extra.json()) }
  if records is some(ids) { body = body.put("records", ids) }
  body
}

// Where a reply has counts, they're only for a caller who oversees the hotel.
fn Run.expect_granted(self, views: [json.Node], waivers: [Waiver], has_counts: Bool) {
  shown = views.map(view => {
    (records, count) = (view.get("records")?.json(), view.get("needed_by")?.json())
    "{label_of(view.at("rule"))} {allowance_of(view)} {records else ""} {count else ""}"
  })

  granted = waivers.map(waiver => {
    records = waiver.records.map(ids => json.encode(ids))
    is_counted = has_counts and @model.oversees(@caller, waiver.site)
    count = if is_counted { "{@model.needed_by(waiver)}" } else { "" }
    "{waiver.rule.label()} {waiver.allow?.json() else ""} {records else ""} {count}"
  })

  expect shown.sorted() == granted.sorted()
}

fn expect_error(reply: Reply, status: Int, code: Str) {
  expect reply.status() == status and reply.text_at("error") == code
}

fn expect_refusal(reply: Reply, status: Int, code: Str, rules: [Demand]) {
  expect_error(reply, status, code)
  expect_rules(json.parse(reply.body).at("rules"), rules)
}

// Returns the rules that a clash names, which are shown as they were set.
fn clashing(clash: json.Node, changed: Model) -> List<Demand> {
  labels = clash.at("rules").list(label_of)
  named = changed.demands.filter(rule => labels.has(rule.label()))
  expect_rules(clash.at("rules"), named)
  named
}

fn clash_with_all_essential(rules: [Demand]) -> Bool {
  not can_be_met(rules) and rules.all(rule => can_be_met(rules.filter(other => other != rule)))
}

// Each hotel that would be stuck is named for that field. A clash is shown once, with just the
// hotels that inherit its rules and can't meet them. In one of those, each rule is essential.
fn expect_clashes(reply: Reply, changed: Model) {
  var reported = Set<(Site, Slot)>(), shown = List<List<Demand>>()
  body = json.parse(reply.body)
  for clash in body.at("clashes").items() {
    named = clashing(clash, changed)
    expect not shown.has(named)
    shown.push(named)

    slot = named[0].slot
    bound = Site.all.filter(site => {
      named.all(rule => changed.inherited(site, slot).has(rule))
        and not can_be_met(changed.after_waivers(site, named))
    })

    expect bound.any(site => {
      left = changed.after_waivers(site, named)
      left.size == named.size and clash_with_all_essential(left)
    })

    expect clash.at("hotels").list(hotel => hotel.text())
      == bound.map(site => Text(site.name)).sorted()
    for site in bound { reported.add((site, slot)) }
  }

  expect reported == Set.of(changed.stuck())
  expect not body.at("has_more_clashes").bool()
}

// The server has to take a change just when it leaves every hotel able to comply.
fn Run.adopt(edit self, reply: Reply, status: Int, take changed: Model) {
  if changed.stuck().is_empty() {
    expect reply.status() == status
    @model = changed
  } else {
    expect_error(reply, 409, "clash")
    expect_clashes(reply, changed)
  }
}

fn Exemption.json(self) -> Text {
  body = json.object().put("hotel", @hotel.name).put("restriction", @restriction)
  scope_of(body.put("reason", "Old"), @allow, @records).finish()
}

fn Run.ask(edit self) {
  (office, slot) = (@draws.pick(Office.all), @draws.slot())
  _ = @send(office, slot, @draws.asked(@model, office, slot))
}

// Sends an office's demands again as they were, so that any waivers with them may replace others.
fn Run.ask_again(edit self) {
  rule = @draws.rng.choice(@model.waivers)?.rule else return
  _ = @send(rule.office, rule.slot, @last_asked[(rule.office, rule.slot)])
}

// Sends an office's demands again, with looser bounds and a longer list. Whatever the model says of
// waivers, that's never a clash, and no record starts to fail, in its own chain or another.
fn Run.loosen(edit self) {
  rule =
    (@draws.maybe(0.8, @model.waivers)?.rule else @draws.rng.choice(@model.demands)) else return
  former = @last_asked[(rule.office, rule.slot)]
  asked = @draws.looser(former, rule.slot)
  if asked == former { return }

  failed_before = @failing_anywhere()
  reply = @send(rule.office, rule.slot, asked, has_whole_waivers: true)
  expect reply.status() != 409 and failed_before.has_all(@failing_anywhere())

  // The rule may now go further than an allowance that was carried to it.
  for waiver in @model.waivers.filter(waiver => waiver.rule.slot == rule.slot) {
    @check_standard(waiver.site, rule.slot.record_type, waiver.records?.first())
  }
}

// The group rules out one of the values in an office's list, and the office then redraws its list.
fn Run.outdate_list(edit self) {
  lists = @model.demands.filter(rule => rule.aspect == "choices" and rule.office is not :group)
  rule = @draws.rng.choice(lists) else return
  dropped = @draws.rng.choice(rule.allowed) else return
  sort = @model.sort_from(:group, rule.slot) else return
  others = sort.samples().filter(sample => sample != dropped)
  _ = @send(:group, rule.slot, Asked { ..@last_asked[(:group, rule.slot)], choices: others })

  redrawn = @draws.other_list(rule.allowed, sort)
  _ = @send(rule.office, rule.slot, Asked {
    ..@last_asked[(rule.office, rule.slot)],
    choices: redrawn,
  })
}

// Returns the records that the server reports as failing, today or in any preview.
fn Run.failing_anywhere(self) -> Set<Text> {
  var failing = Set<Text>()
  for site, _ in @model.places {
    for report in chains.map(chain => "rebranding/{chain.id}") + ["failing-records"] {
      path = "/hotels/{site.name}/{report}"
      body = json.parse(@clients[Int(Person.root)].get(path).body)
      for item in (body.root().get("failing") else body.root()).at("items").items() {
        failing.add("{path} {item.at("type").text()} {item.at("id").text()}")
      }
    }
  }

  failing
}

fn Run.send(
  edit self,
  office: Office,
  slot: Slot,
  asked: Asked,
  has_whole_waivers: Bool = false,
) -> Reply {
  wanted = asked.demands(office, slot)
  var body = json.object()
  for rule in wanted { body = body.raw(rule.aspect, rule.json) }
  if asked.required == false { body = body.put("required", false) }
  exemptions = @draws.exemptions(wanted, slot, has_whole_waivers)
  if not exemptions.is_empty() {
    body = body.raw_list("waivers", exemptions.map(sent => sent.json()))
  }

  @pick_caller(:office(office))
  reply = @put(standard_path(office, slot), body.finish())
  if not @is_forbidden(reply, :office(office)) {
    @check_answer(reply, office, slot, asked, exemptions)
  }

  reply
}

fn Run.check_answer(
  edit self,
  reply: Reply,
  office: Office,
  slot: Slot,
  asked: Asked,
  exemptions: [Exemption],
) {
  wanted = asked.demands(office, slot)
  inherited = if office is :group { none } else { @model.sort_from(:group, slot) }
  sort = (asked.sort else inherited) else return expect_error(reply, 422, "kind_needed")
  if not asked.suits(sort) { return expect_error(reply, 422, "wrong_kind") }
  widened = @model.widened(office, slot, asked)
  if not widened.is_empty() { return expect_refusal(reply, 422, "widens", widened) }

  var changed = @model.with_demands(office, slot, wanted)
  for exemption in exemptions {
    rule = wanted.first_where(rule => rule.aspect == exemption.restriction)
      else return expect_error(reply, 422, "unknown_rule")
    if not @model.places.has(exemption.hotel) { return expect_error(reply, 422, "unknown_hotel") }
    waiver = Waiver {
      site: exemption.hotel,
      rule,
      allow: exemption.allow,
      records: exemption.records,
    }

    if changed.grant(waiver) is some(code) { return expect_error(reply, 422, code) }
  }

  with_group = changed.own(:group, slot) + wanted
  if not changed.stuck().is_empty() {
    @adopt(reply, 200, changed)
  } else if not can_be_met(with_group) and not @model.is_only_loosened_by(wanted) {
    expect_error(reply, 409, "clash")
    expect reply.int_at("clashes.size") == 1 and reply.json_at("clashes.0.hotels") == "[]"
    named = clashing(json.parse(reply.body).at("clashes").item(0), changed)
    expect named.all(rule => with_group.has(rule)) and clash_with_all_essential(named)
  } else {
    expect reply.status() == 200
    @note_amendment(json.parse(reply.body), wanted, changed)
    @last_asked[(office, slot)] = asked
    @model = changed
  }
}

// The group can't withdraw a field while an office has rules about it but no kind of its own.
fn Run.withdraw(edit self) {
  (office, slot) = (@draws.pick(Office.all), @draws.slot())
  @pick_caller(:office(office))
  reply = @client().delete(standard_path(office, slot))
  if @is_forbidden(reply, :office(office)) { return }
  if @model.own(office, slot).is_empty() { return expect_error(reply, 404, "not_found") }
  stranded =
    @model.demands.filter(rule => rule.slot == slot and @model.sort_from(rule.office, slot) is none)
  if office is :group and not stranded.is_empty() {
    return expect_refusal(reply, 409, "field_in_use", stranded)
  }

  @adopt(reply, 204, @model.with_demands(office, slot, []))
}

fn standard_path(office: Office, slot: Slot) -> Text {
  "/standards/{office.source}/{slot.record_type}/{slot.field}"
}

// Just the rules that were there already keep their ids. The others' waivers end, or pass to a rule
// that loosens them.
fn Run.note_amendment(edit self, body: json.Doc, wanted: [Demand], changed: Model) {
  @expect_waivers(
    body.at("ended_waivers"),
    @model.waivers.filter(waiver => {
      not changed.demands.has(waiver.rule) and not wanted.any(new => new.loosens(waiver.rule))
    }),
  )

  expect_rules(body.at("rules"), wanted)
  for view in body.at("rules").items() {
    (label, id) = (label_of(view), view.at("id").text())
    expect (@ids.get(label) == id) == @model.demands.any(rule => rule.label() == label)
    @ids[label] = id
  }

  @expect_waivers(body.at("carried_waivers"), @model.carried_to(wanted))
}

fn Run.expect_waivers(self, shown: json.Node, waivers: [Waiver]) {
  expect shown.list(waiver => "{waiver.at("hotel").text()} {waiver.at("rule").text()}").sorted()
    == waivers.map(waiver => "{waiver.site.name} {@id(waiver.rule)}").sorted()
}

fn Run.place(edit self, site: Site) {
  place = @draws.place()
  chain = place.chain.map(office => Text(office.id))
  body = json.object().put("name", "Hotel").put("chain", chain).put("country", place.country.id)
  @pick_caller(:office(:group))
  reply = @put("/hotels/{site.name}", body.finish())
  if @is_forbidden(reply, :office(:group)) { return }
  moved = @model.with_hotel(site, place)
  if reply.status() < 300 { @expect_ended(json.parse(reply.body), moved) }
  @adopt(reply, if @model.places.has(site) { 200 } else { 201 }, moved)
}

// A reply about a move lists just the waivers that are there now, and are gone once it's made.
fn Run.expect_ended(self, body: json.Doc, moved: Model) {
  ended = @model.waivers.filter(waiver => not moved.waivers.has(waiver))
  @expect_waivers(body.at("ended_waivers"), ended)
}

fn Run.remove_hotel(edit self, site: Site) {
  @pick_caller(:office(:group))
  reply = @client().delete("/hotels/{site.name}")
  if @is_forbidden(reply, :office(:group)) { return }
  if not @model.places.has(site) { return expect_error(reply, 404, "not_found") }
  @adopt(reply, 204, @model.without_hotel(site))
}

fn Run.grant(edit self) {
  waiver = @draws.waiver(@model) else return
  Waiver { site, rule, .. } = waiver
  body = scope_of(json.object().put("reason", "Old"), waiver.allow, waiver.records)
  @pick_caller(:office(rule.office))
  reply = @put("/hotels/{site.name}/waivers/{@id(rule)}", body.finish())
  if @is_forbidden(reply, :office(rule.office)) { return }
  if not @model.places.has(site) { return expect_error(reply, 404, "not_found") }

  var changed = copy @model
  if changed.grant(waiver) is some(code) { return expect_error(reply, 422, code) }
  @adopt(reply, if @model.waiver(site, rule) is none { 201 } else { 200 }, changed)
  if reply.status() < 300 {
    @expect_granted([json.parse(reply.body).root()], [waiver], has_counts: true)
  }
}

fn Run.revoke(edit self) {
  waiver = @draws.rng.choice(@model.waivers) else return
  @pick_caller(:office(waiver.rule.office))
  reply = @client().delete("/hotels/{waiver.site.name}/waivers/{@id(waiver.rule)}")
  if @is_forbidden(reply, :office(waiver.rule.office)) { return }
  @adopt(reply, 204, Model { ..@model, waivers: @model.waivers.filter(other => other != waiver) })
}

fn Run.put_item(edit self) {
  item = @draws.item(@model)
  site = item.site
  @pick_caller(:hotel(site))
  reply = @put(item_path(item), json.object().raw("values", values_of(item)).finish())
  if @is_forbidden(reply, :hotel(site)) { return }
  if not @model.places.has(site) { return expect_error(reply, 404, "not_found") }
  unknown = item.values.keys().filter(slot => not @model.demands.any(rule => rule.slot == slot))
  if not unknown.is_empty() {
    expect_error(reply, 422, "unknown_fields")
    expect reply.json_at("fields") == json.encode(unknown.map(slot => Text(slot.field)))
    return
  }

  broken = @model.broken_by(item)
  if not broken.is_empty() { return expect_refusal(reply, 422, "breaks_rules", broken) }
  others = @model.items.filter(other => item_path(other) != item_path(item))
  expect reply.status() == if others.size == @model.items.size { 201 } else { 200 }
  @model.items = others + [item]
  @check_waivers(site)
}

fn Run.remove_item(edit self) {
  item = @draws.rng.choice(@model.items) else return
  @pick_caller(:hotel(item.site))
  reply = @client().delete(item_path(item))
  if @is_forbidden(reply, :hotel(item.site)) { return }
  expect reply.status() == 204
  @model.items.retain(other => other != item)
}

fn values_of(item: Item) -> Text {
  var values = json.object()
  for slot, sample in item.values { values = values.raw(slot.field, sample.json) }
  values.finish()
}

fn item_path(item: Item) -> Text {
  "/hotels/{item.site.name}/records/{item.record_type}/{item.id}"
}

// This has the waivers of rules that don't bind the hotel yet, which no other reply shows.
fn Run.check_waivers(self, site: Site) {
  reply = @client().get("/hotels/{site.name}/waivers")
  if @is_unreadable(reply, site, false) { return }
  @expect_granted(
    json.parse(reply.body).at("items").items().list(),
    @model.waivers.filter(waiver => waiver.site == site),
    has_counts: true,
  )
}

fn Run.check_records(self, site: Site, record_type: Str) {
  reply = @client().get("/hotels/{site.name}/records/{record_type}")
  if @is_unreadable(reply, site, true) { return }
  own = @model.items.filter(item => item.site == site and item.record_type == record_type)
  expect json.parse(reply.body)
      .at("items")
      .list(item => "{item.at("id").text()} {item.at("values").json()}")
    == own.map(item => "{item.id} {values_of(item)}").sorted()
}

fn Run.check_standard(self, site: Site, record_type: Str, id: Text?) {
  query = id.map(record => "?record={record}") else ""
  reply = @client().get("/hotels/{site.name}/standards/{record_type}{query}")
  if @is_unreadable(reply, site, false) { return }
  body = json.parse(reply.body)
  for slot in Slot.all.filter(slot => slot.record_type == record_type) {
    shown = body.at("fields").at(slot.field)
    inherited = @model.inherited(site, slot)
    expect shown.has_value() == not inherited.is_empty()
    if inherited.is_empty() { continue }

    expect_combination(shown, @model.binding(site, slot, id))
    @expect_granted(
      shown.at("waivers").items().list(),
      inherited.filter_map(rule => @model.waiver(site, rule)),
      has_counts: false,
    )
  }
}

fn expect_combination(shown: json.Node, binding: [Demand]) {
  expect_rules(shown.at("rules"), binding.map(rule => Demand { ..rule, allow: none }))
  expect shown.at("required").bool() == binding.any(rule => rule.aspect == "required")
  expect shown.at("has_possible_value").bool() == not allowed_by(binding).is_empty()

  // The combined kind, minimum and maximum are each the one that allows just what they all do.
  for aspect in ["kind", "min", "max"] {
    alike = binding.filter(rule => rule.aspect == aspect)
    tightest = alike.first_where(rule => rule.allowed == allowed_by(alike))
    expected = match aspect {
      "min" => tightest?.allowed.first().map(sample => Text(sample.json))
      "max" => tightest?.allowed.last().map(sample => Text(sample.json))
      else => tightest?.json
    }

    expect shown.get(aspect)?.json() == expected
  }

  has_list = binding.any(rule => rule.aspect is "choices" | "fixed")
  expect shown.at("choices").opt_list(choice => choice.json())?.sorted()
    == if has_list {
      some(allowed_by(binding).map(sample => Text(sample.json)).sorted())
    } else {
      none
    }
}

// Checks the preview for a chain, or else today's report, a few records at a time.
fn Run.check_report(edit self, site: Site, chain: Office?) {
  report = if chain is some(office) { "rebranding/{office.id}" } else { "failing-records" }
  if @is_unreadable(@client().get("/hotels/{site.name}/{report}"), site, true) { return }
  place = @model.places[site]
  proposed = @model.with_hotel(site, Place { ..place, chain: chain else place.chain })
  var shown = List<Text>(), from = ""
  loop {
    reply =
      @client().get("/hotels/{site.name}/{report}?limit={@draws.rng.between(1, 3)}&from={from}")
    body = json.parse(reply.body)
    if chain is not none {
      expect body.at("can_rebrand").bool() == proposed.stuck().is_empty()
      expect_clashes(reply, proposed)
      @expect_ended(body, proposed)
    }

    page = if chain is none { body.root() } else { body.at("failing") }
    for item in page.at("items").items() { shown.push(failure_of(item, page.at("rules"))) }
    from = page.at("next").opt_text() else break
  }

  failing =
    @model.items.filter(item => item.site == site and not proposed.broken_by(item).is_empty())
  expect shown
    == failing
      .map(item => {
        broken = proposed.broken_by(item)
          .map(rule => "{rule.slot.field}: {rule.label()} {rule.allow else ""}")
        "{item.record_type} {item.id} {not @model.broken_by(item).is_empty()} {broken.sorted()}"
      })
      .sorted()
}

fn failure_of(item: json.Node, rules: json.Node) -> Text {
  broken = item.at("violations").list(violation => {
    label = label_of(rules.at(violation.at("rule").text()))
    "{violation.at("field").text()}: {label} {allowance_of(violation)}"
  })

  "{item.at("type").text()} {item.at("id").text()} {item.at("fails_today").bool()} {broken.sorted()}"
}

// Appoints someone to a seat, or dismisses them if they have it.
fn Run.change_seat(edit self, site: Site) {
  person = @draws.pick(Person.all[1..])
  seat = @draws.seat(site)
  post = match seat {
    :office(office) => Text(office.source)
    :hotel(_) => "hotel:{site.name}"
  }

  is_held = @model.holds(person, seat)
  path = "/people/{id_of(@clients[Int(person)])}/posts/{post}"
  @pick_caller(:office(:group))
  reply = @client().call(if is_held { "DELETE" } else { "PUT" }, path, "")
  if @is_forbidden(reply, :office(:group)) { return }
  if seat is :hotel(_) and not @model.places.has(site) {
    return expect_error(reply, 404, "not_found")
  }

  expect reply.status() == 204
  @model.seats.retain(other => other != (person, seat))
  if not is_held { @model.seats.push((person, seat)) }
}

// Someone who has lost no seat since their last write gets the same reply to a repeat of it, less
// any count for a hotel that they no longer oversee.
fn Run.check_repeat(self) {
  write = @last_writes.get(@caller) else return
  repeated = write.repeat()
  is_hidden = Site.all.any(site => {
    write.path.starts_with("/hotels/{site.name}/waivers/") and not @model.oversees(@caller, site)
  })

  (uncounted, count) = write.reply.body.cut_text(`,"needed_by":`)
  expected = if is_hidden and count is not none { uncounted + "}" } else { write.reply.body }
  expect repeated.status() == write.reply.status() and repeated.body == expected
}

// However someone lost a seat, they can't get an earlier reply again.
fn Run.check_leavers(edit self, former_seats: [(Person, Seat)]) {
  for (person, seat) in former_seats {
    if not @model.holds(person, seat) and @last_writes.swap_remove(person) is some(write) {
      expect_error(write.repeat(), 409, "already_done")
    }
  }
}

// A step is drawn in proportion to its weight.
table Step       | weight: Int {
  ask            | 16
  ask_again      | 2
  loosen         | 6
  outdate_list   | 4
  withdraw       | 2
  place          | 6
  remove_hotel   | 1
  grant          | 14
  revoke         | 5
  put_item       | 9
  remove_item    | 1
  change_seat    | 3
  check_waivers  | 1
  check_records  | 1
  check_standard | 2
  check_report   | 5
  check_repeat   | 2
}

const weighted_steps: List<Step> = Step.all.flat_map(step => List.filled(step.weight, step))

fn Run.take_step(edit self) {
  site = @draws.pick(Site.all)
  record_type = @draws.focus.record_type
  former_seats = @model.seats
  @caller = @draws.pick(Person.all)
  match @draws.pick(weighted_steps) {
    :ask => @ask()
    :ask_again => @ask_again()
    :loosen => @loosen()
    :outdate_list => @outdate_list()
    :withdraw => @withdraw()
    :place => @place(site)
    :remove_hotel => @remove_hotel(site)
    :grant => @grant()
    :revoke => @revoke()
    :put_item => @put_item()
    :remove_item => @remove_item()
    :change_seat => @change_seat(site)
    :check_waivers => @check_waivers(site)
    :check_records => @check_records(site, record_type)
    :check_standard => @check_standard(site, record_type, @draws.maybe(0.5, record_ids))
    :check_report => @check_report(site, @draws.maybe(0.7, chains))
    :check_repeat => @check_repeat()
  }

  @check_leavers(former_seats)
}

fn set_up(seed: u64) -> Run {
  clients =
    Person.all.map(person => if person is :root { log_in("root") } else { sign_up(person.name) })
  var run = Run { clients, draws: Draws(seed) }
  paths = record_types.map(id => "/types/{id}")
    + chains.map(chain => "/chains/{chain.id}")
    + countries.map(country => "/countries/{country.id}")
  for path in paths {
    expect run.client().put(path, `{"name":"A name"}`).status() == 201
  }

  for site in Site.all {
    run.place(site)
    run.change_seat(site)
  }

  run
}

test "the server agrees with a plain model" (seed: u64) with scenarios {
  set_time_limit(5m)
  with_server(() => {
    var run = set_up(seed)
    for _ in 0..300 { run.take_step() }
    kill()
    start([])
    run.caller = :root
    for site in Site.all {
      run.check_waivers(site)
      for record_type in record_types {
        run.check_standard(site, record_type, none)
        for id in record_ids { run.check_standard(site, record_type, id) }
        run.check_records(site, record_type)
      }

      for chain in chains { run.check_report(site, chain) }
      run.check_report(site, none)
    }
  })
}
