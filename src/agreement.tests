// Sends random requests to the whole server, and compares each reply with model.tests.
// draws.tests makes up the requests, and referee.tests does the comparing.
import json { Json }
import server/scenarios { Reply, TestClient, kill, start }
import ./draws { Draws, Exemption }
import ./model {
  Asked, Extra, Office, Person, Seat, Site, Slot, Waiver, chains, countries, record_ids,
  record_types,
}
import ./referee { Referee, expect_error, failures_in }
import ./scenes { id_of, log_in, sign_up, with_server }

// A write that was saved, and the client that sent it, who still has its idempotency key.
data Write { client: TestClient, path: Text, body: Text, reply: Reply }

fn Write.repeat(self) -> Reply { @client.put(@path, @body) }

type Run {
  clients: List<TestClient>,
  draws: Draws,
  referee: Referee = Referee {},
  last_asked: Map<(Office, Slot), Asked> = Map(),
  key_count: Int = 0,
  last_writes: Map<Person, Write> = Map(),
}

fn Run.client(self) -> TestClient { @clients[Int(@referee.caller)] }

fn Run.put(edit self, path: Str, body: Str) -> Reply {
  @key_count += 1
  client = @client().with_header("idempotency-key", "{@key_count}")
  reply = client.put(path, body)
  if reply.status() < 300 {
    @last_writes[@referee.caller] = Write { client, path, body, reply }
  }

  reply
}

// Has someone who holds this seat make the next request, unless this step is anyone's to try.
fn Run.pick_caller(edit self, seat: Seat) {
  holders = Person.all.filter(person => @referee.model.holds(person, seat))
  @referee.caller = @draws.maybe(0.2, Person.all) else @draws.pick(holders)
}

// The members that a waiver is sent with and shown with, beside its reason.
fn scope_of(take body: json.Writer, allow: Extra?, records: List<Text>?) -> json.Writer {
  if allow is some(extra) { body = body.raw("allow", extra.json()) }
  if records is some(ids) { body = body.put("records", ids) }
  body
}

fn Exemption.json(self) -> Text {
  body = json.object().put("hotel", @hotel.name).put("restriction", @restriction)
  scope_of(body.put("reason", "Old"), @allow, @records).finish()
}

fn Run.ask(edit self) {
  (office, slot) = (@draws.pick(Office.all), @draws.slot())
  _ = @send(office, slot, @draws.asked(@referee.model, office, slot))
}

// Sends an office's demands again as they were, so that any waivers with them may replace others.
fn Run.ask_again(edit self) {
  rule = @draws.rng.choice(@referee.model.waivers)?.rule else return
  _ = @send(rule.office, rule.slot, @last_asked[(rule.office, rule.slot)])
}

// Sends an office's demands again, with looser bounds and a longer list. Whatever the model says of
// waivers, that's never a clash, and no record starts to fail, in its own chain or another.
fn Run.loosen(edit self) {
  rule = (@draws.maybe(0.8, @referee.model.waivers)?.rule
      else @draws.rng.choice(@referee.model.demands))
    else return
  former = @last_asked[(rule.office, rule.slot)]
  asked = @draws.looser(former, rule.slot)
  if asked == former { return }

  failed_before = @failing_anywhere()
  reply = @send(rule.office, rule.slot, asked, has_whole_waivers: true)
  expect reply.status() != 409 and failed_before.has_all(@failing_anywhere())

  // The rule may now go further than an allowance that was carried to it.
  for waiver in @referee.model.waivers.filter(waiver => waiver.rule.slot == rule.slot) {
    @check_standard(waiver.site, rule.slot.record_type, waiver.records?.first())
  }
}

// The group rules out one of the values in an office's list, and the office then redraws its list.
fn Run.outdate_list(edit self) {
  lists =
    @referee.model.demands.filter(rule => rule.aspect == "choices" and rule.office is not :group)
  rule = @draws.rng.choice(lists) else return
  dropped = @draws.rng.choice(rule.allowed) else return
  sort = @referee.model.sort_from(:group, rule.slot) else return
  others = sort.samples().filter(sample => sample != dropped)
  _ = @send(:group, rule.slot, Asked { ..@last_asked[(:group, rule.slot)], choices: others })

  redrawn = @draws.other_list(rule.allowed, sort)
  _ = @send(rule.office, rule.slot, Asked {
    ..@last_asked[(rule.office, rule.slot)],
    choices: redrawn,
  })
}

// Returns the records that the server reports as failing, today or in any preview.
fn Run.failing_anywhere(self) -> Set<Text> {
  var failing = Set<Text>()
  for site, _ in @referee.model.places {
    for report in chains.map(chain => "rebranding/{chain.id}") + ["failing-records"] {
      path = "/hotels/{site.name}/{report}"
      body = json.parse(@clients[Int(Person.root)].get(path).body)
      for item in (body.root().get("failing") else body.root()).at("items").items() {
        failing.add("{path} {item.at("type").text()} {item.at("id").text()}")
      }
    }
  }

  failing
}

fn Run.send(
  edit self,
  office: Office,
  slot: Slot,
  asked: Asked,
  has_whole_waivers: Bool = false,
) -> Reply {
  wanted = asked.demands(office, slot)
  var body = json.object()
  for rule in wanted { body = body.raw(rule.aspect, rule.json) }
  if asked.required == false { body = body.put("required", false) }
  exemptions = @draws.exemptions(wanted, slot, has_whole_waivers)
  if not exemptions.is_empty() {
    body = body.raw_list("waivers", exemptions.map(sent => sent.json()))
  }

  @pick_caller(:office(office))
  reply = @put(standard_path(office, slot), body.finish())
  @referee.check_demands(reply, office, slot, asked, exemptions)
  if reply.status() == 200 { @last_asked[(office, slot)] = asked }
  reply
}

fn Run.withdraw(edit self) {
  (office, slot) = (@draws.pick(Office.all), @draws.slot())
  @pick_caller(:office(office))
  reply = @client().delete(standard_path(office, slot))
  @referee.check_withdrawal(reply, office, slot)
}

fn standard_path(office: Office, slot: Slot) -> Text {
  "/standards/{office.source}/{slot.record_type}/{slot.field}"
}

fn Run.place(edit self, site: Site) {
  place = @draws.place()
  chain = place.chain.map(office => Text(office.id))
  body = json.object().put("name", "Hotel").put("chain", chain).put("country", place.country.id)
  @pick_caller(:office(:group))
  reply = @put("/hotels/{site.name}", body.finish())
  @referee.check_placing(reply, site, place)
}

fn Run.remove_hotel(edit self, site: Site) {
  @pick_caller(:office(:group))
  reply = @client().delete("/hotels/{site.name}")
  @referee.check_hotel_removal(reply, site)
}

fn Run.grant(edit self) {
  waiver = @draws.waiver(@referee.model) else return
  Waiver { site, rule, .. } = waiver
  body = scope_of(json.object().put("reason", "Old"), waiver.allow, waiver.records)
  @pick_caller(:office(rule.office))
  reply = @put("/hotels/{site.name}/waivers/{@referee.id(rule)}", body.finish())
  @referee.check_grant(reply, waiver)
}

fn Run.revoke(edit self) {
  waiver = @draws.rng.choice(@referee.model.waivers) else return
  @pick_caller(:office(waiver.rule.office))
  reply = @client().delete("/hotels/{waiver.site.name}/waivers/{@referee.id(waiver.rule)}")
  @referee.check_revoking(reply, waiver)
}

fn Run.put_item(edit self) {
  item = @draws.item(@referee.model)
  @pick_caller(:hotel(item.site))
  reply = @put(item.path(), json.object().raw("values", item.values_json()).finish())
  @referee.check_saving(reply, item)
  if reply.status() < 300 { @check_waivers(item.site) }
}

fn Run.remove_item(edit self) {
  item = @draws.rng.choice(@referee.model.items) else return
  @pick_caller(:hotel(item.site))
  reply = @client().delete(item.path())
  @referee.check_item_removal(reply, item)
}

// This has the waivers of rules that don't bind the hotel yet, which no other reply shows.
fn Run.check_waivers(self, site: Site) {
  reply = @client().get("/hotels/{site.name}/waivers")
  @referee.check_waivers(reply, site)
}

fn Run.check_records(self, site: Site, record_type: Str) {
  reply = @client().get("/hotels/{site.name}/records/{record_type}")
  @referee.check_records(reply, site, record_type)
}

fn Run.check_standard(self, site: Site, record_type: Str, id: Text?) {
  query = id.map(record => "?record={record}") else ""
  reply = @client().get("/hotels/{site.name}/standards/{record_type}{query}")
  @referee.check_standard(reply, site, record_type, id)
}

// Checks the preview for a chain, or else today's report, a few records at a time.
fn Run.check_report(edit self, site: Site, chain: Office?) {
  report = if chain is some(office) { "rebranding/{office.id}" } else { "failing-records" }
  if @referee.is_unreadable(@client().get("/hotels/{site.name}/{report}"), site, true) { return }
  var pages = List<Reply>(), from = ""
  loop {
    limit = @draws.rng.between(1, 3)
    reply = @client().get("/hotels/{site.name}/{report}?limit={limit}&from={from}")
    pages.push(reply)
    from = failures_in(json.parse(reply.body), chain).at("next").opt_text() else break
  }

  @referee.check_report(pages, site, chain)
}

// Appoints someone to a seat, or dismisses them if they have it.
fn Run.change_seat(edit self, site: Site) {
  person = @draws.pick(Person.all[1..])
  seat = @draws.seat(site)
  post = match seat {
    :office(office) => Text(office.source)
    :hotel(_) => "hotel:{site.name}"
  }

  is_held = @referee.model.holds(person, seat)
  path = "/people/{id_of(@clients[Int(person)])}/posts/{post}"
  @pick_caller(:office(:group))
  reply = @client().call(if is_held { "DELETE" } else { "PUT" }, path, "")
  @referee.check_seat_change(reply, person, seat)
}

fn Run.check_repeat(self) {
  write = @last_writes.get(@referee.caller) else return
  @referee.check_repeat(write.repeat(), write.reply, write.path)
}

// However someone lost a seat, they can't get an earlier reply again.
fn Run.check_leavers(edit self, former_seats: [(Person, Seat)]) {
  for (person, seat) in former_seats {
    if not @referee.model.holds(person, seat) and @last_writes.swap_remove(person) is some(write) {
      expect_error(write.repeat(), 409, "already_done")
    }
  }
}

// A step is drawn in proportion to its weight.
table Step       | weight: Int {
  ask            | 16
  ask_again      | 2
  loosen         | 6
  outdate_list   | 4
  withdraw       | 2
  place          | 6
  remove_hotel   | 1
  grant          | 14
  revoke         | 5
  put_item       | 9
  remove_item    | 1
  change_seat    | 3
  check_waivers  | 1
  check_records  | 1
  check_standard | 2
  check_report   | 5
  check_repeat   | 2
}

const weighted_steps: List<Step> = Step.all.flat_map(step => List.filled(step.weight, step))

fn Run.take_step(edit self) {
  site = @draws.pick(Site.all)
  record_type = @draws.focus.record_type
  former_seats = @referee.model.seats
  @referee.caller = @draws.pick(Person.all)
  match @draws.pick(weighted_steps) {
    :ask => @ask()
    :ask_again => @ask_again()
    :loosen => @loosen()
    :outdate_list => @outdate_list()
    :withdraw => @withdraw()
    :place => @place(site)
    :remove_hotel => @remove_hotel(site)
    :grant => @grant()
    :revoke => @revoke()
    :put_item => @put_item()
    :remove_item => @remove_item()
    :change_seat => @change_seat(site)
    :check_waivers => @check_waivers(site)
    :check_records => @check_records(site, record_type)
    :check_standard => @check_standard(site, record_type, @draws.maybe(0.5, record_ids))
    :check_report => @check_report(site, @draws.maybe(0.7, chains))
    :check_repeat => @check_repeat()
  }

  @check_leavers(former_seats)
}

fn set_up(seed: u64) -> Run {
  clients =
    Person.all.map(person => if person is :root { log_in("root") } else { sign_up(person.name) })
  var run = Run { clients, draws: Draws(seed) }
  paths = record_types.map(id => "/types/{id}")
    + chains.map(chain => "/chains/{chain.id}")
    + countries.map(country => "/countries/{country.id}")
  for path in paths {
    expect run.client().put(path, `{"name":"A name"}`).status() == 201
  }

  for site in Site.all {
    run.place(site)
    run.change_seat(site)
  }

  run
}

test "the server agrees with a plain model" (seed: u64) with scenarios {
  set_time_limit(5m)
  with_server(() => {
    var run = set_up(seed)
    for _ in 0..300 { run.take_step() }
    kill()
    start([])
    run.referee.caller = :root
    for site in Site.all {
      run.check_waivers(site)
      for record_type in record_types {
        run.check_standard(site, record_type, none)
        for id in record_ids { run.check_standard(site, record_type, id) }
        run.check_records(site, record_type)
      }

      for chain in chains { run.check_report(site, chain) }
      run.check_report(site, none)
    }
  })
}
