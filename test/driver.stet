// What the scripts that run the built server at its quotas share.
import exec
import io
import json { Json }
import settings
import tasks
import web

pub const hotel_count = 20_000
pub const chain_count = 12
pub const country_count = 199

// `memory` is its limit, as in "1G".
pub fn start(memory: Str? = none) -> exec.Child {
  program = settings.program("PROGRAM") else panic("PROGRAM isn't set")
  var options = exec.Start {
    output: :pipe,
    error: :file("server.log", :append),
    env: [
      exec.Variable { name: "ADMIN_NAME", value: "root" },
      exec.Variable { name: "ADMIN_PASSWORD", value: "a long secret" },
    ],
    overrides: exec.any_environment(),
  }

  if memory is some(value) {
    options.env.push(exec.Variable { name: "STET_MEMORY", value })
  }

  :started(server) = exec.start(program, options) else panic("the server didn't start")
  if Exec.stream(server, :output)?.next() is none { panic("the server didn't start") }
  server
}

// A read that goes past its CPU limit may still be answered, and then gets 500 on a slower or
// busier machine. The server logs each one, so this finds them on any machine.
pub fn stop(take server: exec.Child) {
  check(exec.stop(server, :term, 10s) is :exited(0), "the server stops cleanly")
  log = io.read("server.log").utf8_lossy()
  if log.lines().first_where(line => line.contains("http: GET") and line.contains("its CPU limit"))
      is some(line) {
    Console.print(line)
    panic("a read needs more CPU time than its route allows")
  }
}

pub type Admin { client: web.Client }

pub fn log_in(name: Str = "root") -> Admin { enter("/login", name, 200) }

fn enter(path: Url, name: Str, status: Int) -> Admin {
  url = settings.url("URL") else panic("URL isn't set")
  var admin = Admin { client: web.Client { site: web.site(url) } }
  form = json.object().put("name", name).put("password", "a long secret")
  login = admin.call("POST", path, form.finish(), status)
  admin.client.auth = web.bearer_from_secret(login.at("token").text(), url)
  admin
}

// Signs someone up and appoints them. They get the same kind of client as an administrator.
pub fn Admin.appoint(self, name: Str, post: Str) -> Admin {
  manager = enter("/join", name, 200)
  @put("/people/{manager.get("/me").at("id").text()}/posts/{post}", "", 204)
  manager
}

pub fn Admin.send(self, method: Str, path: Url, body: Str) -> web.Response {
  began = Clock.monotonic()
  sent: web.Body = if body.is_empty() { :empty } else { :bytes("application/json", body) }
  :response(reply) = @client.send(path, web.Request {
    method,
    body: sent,
    max_body: 256 << 20,
    timeout: 30s,
  }) else panic("{method} {path} got no reply")

  took = Clock.monotonic() - began
  if took > 250ms { Console.print("{method} {Str(path)} took {took}") }
  reply
}

pub fn Admin.call(self, method: Str, path: Url, body: Str, status: Int) -> json.Doc {
  reply = @send(method, path, body)
  if reply.status != status {
    panic("{method} {path} got {reply.status}: {reply.body.first_items(300).utf8_lossy()}")
  }

  json.parse(if status == 204 { "null" } else { reply.body.utf8_lossy() })
}

pub fn Admin.put(self, path: Url, body: Str, status: Int) { _ = @call("PUT", path, body, status) }

pub fn Admin.get(self, path: Url) -> json.Doc { @call("GET", path, "", 200) }

pub fn check(holds: Bool, what: Str) {
  if not holds { panic("it isn't so that {what}") }
}

pub fn hotel(chain: Int, country: Int) -> Text {
  json.object().put("name", "Hotel").put("chain", "{chain}").put("country", "{country}").finish()
}

pub fn Admin.add_catalogs(self) {
  @put("/types/room", `{"name":"Room"}`, 201)
  @put("/types/amenity", `{"name":"Amenity"}`, 201)
  for i in 0..chain_count { @put("/chains/{i}", `{"name":"Chain"}`, 201) }
  for i in 0..country_count { @put("/countries/{i}", `{"name":"Country"}`, 201) }
}

pub fn Admin.add_hotels(self, count: Int = hotel_count) {
  _ = tasks.map_index(
    count,
    32,
    i => @put("/hotels/{i}", hotel(i % chain_count, i % country_count), 201),
  )
}

// Demands a required text, out of the numbered choices that `is_chosen` picks from 500.
pub fn choice_list(is_chosen: fn(Int) -> Bool) -> Text {
  choices = List.filled_by(500, i => i).filter(is_chosen).map(i => i.zero_pad(120))
  json.object().put("kind", "text").put("required", true).put("choices", choices).finish()
}

pub const waivable: List<Text> = ["required", "min", "max", "choices", "fixed"]

pub data Exemption { hotel: Text, restriction: Text, reason: Text = "Old" }
pub Exemption is Json

pub fn with_waivers(demands: Str, exemptions: [Exemption]) -> Text {
  demands.trim_suffix("}") + `,"waivers":` + json.encode(exemptions) + "}"
}

// Lets this many hotels off both bounds and a list, and loosens all three.
pub fn Admin.try_carrying_waivers(self, count: Int, reason_length: Int) {
  path: Url = "/standards/chain:1/amenity/stars"
  added = @call("PUT", path, `{"kind":"integer","min":3,"max":4,"choices":[3]}`, 200)
  reason = json.object().put("reason", "🏨".repeat(reason_length)).finish()
  for at in 1..=3 {
    rule = added.at("rules").item(at).at("id").text()
    _ = tasks.map_index(count, 32, i => @put("/hotels/{i}/waivers/{rule}", reason, 201))
  }

  loosened = @call("PUT", path, `{"kind":"integer","min":2,"max":5,"choices":[3,4]}`, 200)
  check(loosened.at("carried_waivers").items().count() == 3 * count, "every waiver is carried")
  _ = @call("DELETE", path, "", 204)
}

// Gives rooms an area of at least 10.
pub fn Admin.add_area(self) {
  @put("/standards/group/room/area", `{"kind":"decimal","required":true,"min":10}`, 200)
}

// Returns the id of the last rule that these demands make.
pub fn Admin.add_rule(self, path: Url, demands: Str) -> Text {
  rules = @call("PUT", path, demands, 200).at("rules").list(rule => rule.at("id").text())
  rules[rules.size - 1]
}

// The ids from "1000" up. A waiver has room for 1,142.
pub fn four_digit_ids(count: Int) -> List<Text> { List.filled_by(count, i => "{1_000 + i}") }

pub fn naming_records(count: Int, reason: Str = "x") -> Text {
  json.object().put("reason", reason).put("records", four_digit_ids(count)).finish()
}

// Puts the body at one numbered path after another, and returns how many were taken.
pub fn Admin.put_until_refused(self, body: Str, refusals: [Int], path: fn(Int) -> Url) -> Int {
  var count = 0
  loop {
    status = Int(@send("PUT", path(count), body).status)
    if refusals.has(status) { return count }
    if status >= 300 { panic("{path(count)} got {status}") }
    count += 1
  }
}

// Returns the ids of the rules that a hotel is let off, from its first page of waivers.
pub fn Admin.waived_at(self, hotel_id: Int) -> List<Text> {
  @get("/hotels/{hotel_id}/waivers").at("items").list(waiver => waiver.at("rule").at("id").text())
}
