// Compares the whole server with a plain model, which shares no code with it. The model
// has one field, a room's guests, and holds each rule as the numbers that it allows.
import json
import server/scenarios { TestClient }
import ./scenes { demand, place_hotel, put_room, rule_id, set_up_group, waive, with_server }

type Guests = Int where 0 <= it <= 3
const all_numbers: List<Int> = [-1, 0, 1, 2, 3, 4]  // The ends stand for all beyond them.

table Office | source: Str {
  lux        | "chain:lux"
  fr         | "country:fr"
  group      | "group"
  jp         | "country:jp"
  inn        | "chain:inn"
}

type Site = paris | nice | osaka

// `text` is the rule's JSON value. A rule that's asked for again with the same text is the same
// rule.
data Demand { office: Office, aspect: Text, text: Text, allowed: List<Int> }

data Model {
  demands: List<Demand> = [],
  offices: List<(Office, Office)> = [(:lux, :fr), (:lux, :fr), (:inn, :jp)],
  waivers: List<(Site, Demand)> = [],
  rooms: List<(Site, Guests?)> = [],
}

fn Model.binding(self, site: Site) -> List<Demand> {
  (chain, country) = @offices[Int(site)]
  @demands.filter(
    rule => [Office.group, chain, country].has(rule.office) and not @waivers.has((site, rule))
  )
}

fn passes(rules: [Demand], guests: Int?) -> Bool {
  rules.all(rule => if guests is some(count) {
    rule.allowed.has(count)
  } else {
    rule.aspect != "required"
  })
}

fn can_be_met(rules: [Demand]) -> Bool {
  passes(rules, none) or all_numbers.any(count => passes(rules, count))
}

fn Model.is_sound(self) -> Bool { Site.all.all(site => can_be_met(@binding(site))) }

// Takes the change unless it leaves a hotel unable to comply, and says which.
fn Model.adopt(edit self, take changed: Model) -> Bool {
  if not changed.is_sound() { return false }
  self = changed
  true
}

data Asked { required: Bool, min: Guests?, max: Guests?, choices: [Bool; 4]?, fixed: Guests? }

fn Asked.demands(self, office: Office) -> List<Demand> {
  var parts = List<(Text, Text, List<Int>)>()
  if @required { parts.push(("required", "true", all_numbers)) }
  if @min is some(least) {
    parts.push(("min", "{least}", all_numbers.filter(n => n >= least)))
  }

  if @max is some(most) {
    parts.push(("max", "{most}", all_numbers.filter(n => n <= most)))
  }

  if @fixed is some(only) { parts.push(("fixed", "{only}", [only])) }
  if @choices is some(chosen) {
    listed = all_numbers.filter(n => chosen.get(n) == true)
    parts.push(("choices", "{listed}", listed))
  }

  parts.map(((aspect, text, allowed)) => Demand { office, aspect, text, allowed })
}

fn Model.would_widen(self, new: Demand) -> Bool {
  new.office != :group and not @demands.has(new) and @demands.any(rule => {
    rule.office == :group
      and (new.aspect is "choices" | "fixed" or new.aspect == rule.aspect)
      and new.allowed.any(n => not rule.allowed.has(n))
  })
}

fn Model.ask(edit self, admin: TestClient, office: Office, asked: Asked) {
  wanted = asked.demands(office)
  members = wanted.map(rule => ",\"{rule.aspect}\":{rule.text}").join("")
  status = demand(admin, office.source, "guests", `{"kind":"integer"` + members + "}").status()

  demands = @demands.filter(rule => rule.office != office) + wanted
  changed = Model { ..self, demands, waivers: @waivers.filter(((_, rule)) => demands.has(rule)) }
  if wanted.any(rule => @would_widen(rule)) {
    expect status == 422
  } else {
    fits_group = can_be_met(demands.filter(rule => rule.office == :group or rule.office == office))
    is_taken = fits_group and @adopt(changed)
    expect status == if is_taken { 200 } else { 409 }
  }
}

type Step =
  | ask(Office, Asked)
  | move(Site, Bool, Bool)
  | waive(Site, u8)
  | revoke(u8)
  | add_room(Site, Guests?)

fn Model.take_step(edit self, admin: TestClient, step: Step) {
  var changed = copy self
  match step {
    :ask(office, asked) => @ask(admin, office, asked)
    :move(site, to_lux, to_japan) => {
      chain: Office = if to_lux { :lux } else { :inn }
      country: Office = if to_japan { :jp } else { :fr }
      changed.offices[Int(site)] = (chain, country)

      // A hotel loses its waivers from an office that it leaves.
      (old_chain, old_country) = @offices[Int(site)]
      left = [old_chain, old_country].filter(office => office != chain and office != country)
      changed.waivers.retain(((at, rule)) => at != site or not left.has(rule.office))
      status = if @adopt(changed) { 200 } else { 409 }
      expect place_hotel(admin, site.name, chain.name, country.name).status() == status
    }
    :waive(site, pick) => if not @demands.is_empty() {
      rule = @demands[Int(pick) % @demands.size]
      status = if @waivers.has((site, rule)) { 200 } else { 201 }
      expect waive(admin, site.name, rule.id(admin)).status() == status
      _ = @waivers.push_unique((site, rule))
    }
    :revoke(pick) => if not @waivers.is_empty() {
      (site, rule) = changed.waivers.remove(Int(pick) % @waivers.size)
      status = if @adopt(changed) { 204 } else { 409 }
      expect admin.delete("/hotels/{site.name}/waivers/{rule.id(admin)}").status() == status
    }
    :add_room(site, guests) => {
      values = if guests is some(count) { "\{\"guests\":{count}}" } else { "\{}" }
      fits = passes(@binding(site), guests)
      expect put_room(admin, site.name, "{@rooms.size}", values).status()
        == if fits { 201 } else { 422 }
      if fits { @rooms.push((site, guests)) }
    }
  }
}

fn Demand.id(self, admin: TestClient) -> Text { rule_id(admin, @office.source, "guests", @aspect) }

fn Model.check_choices(self, admin: TestClient, site: Site) {
  rules = @binding(site)
  if rules.any(rule => rule.aspect is "choices" | "fixed") {
    shown = admin.get("/hotels/{site.name}/standards/room").json_at("fields.guests.choices")
    expect json.decode<List<Int>>(shown) == all_numbers.filter(n => passes(rules, n))
  }
}

fn Model.check_preview(self, admin: TestClient, site: Site, chain: Office) {
  var rebranded = copy self
  rebranded.offices[Int(site)].0 = chain
  var failing = List<Text>()
  for id, (at, guests) in @rooms {
    if at == site and not passes(rebranded.binding(site), guests) { failing.push("{id}") }
  }

  shown = json.parse(admin.get("/hotels/{site.name}/rebranding/{chain.name}").body)
  expect shown.at("can_rebrand").bool() == rebranded.is_sound()
  expect shown.at("failing").at("items").list(item => item.at("id").text()) == failing.sorted()
}

type Steps = List<Step> where 20 <= it.size <= 40

test "the server agrees with a plain model" (steps: Steps) with scenarios {
  set_time_limit(5m)
  with_server(() => {
    admin = set_up_group()
    expect demand(admin, "group", "guests", `{"kind":"integer"}`).status() == 200
    var model = Model {}
    for step in steps { model.take_step(admin, step) }
    for site in Site.all {
      model.check_choices(admin, site)
      for chain in [Office.lux, :inn] { model.check_preview(admin, site, chain) }
    }
  })
}
