// Starts and stops the built server, and calls it, for the scripts that run it at its quotas.
// bodies.stet has what they send.
import exec
import io
import json
import settings
import tasks
import web
import ./bodies { choice_list, hotel }

pub const hotel_count = 20_000
pub const chain_count = 12
pub const country_count = 199

// `memory` is its limit, as in "1G".
pub fn start(memory: Str? = none) -> exec.Child {
  program = settings.program("PROGRAM") else panic("PROGRAM isn't set")
  var options = exec.Start {
    output: :pipe,
    error: :file("server.log", :append),
    env: [
      exec.Variable { name: "ADMIN_NAME", value: "root" },
      exec.Variable { name: "ADMIN_PASSWORD", value: "a long secret" },
    ],
    overrides: exec.any_environment(),
  }

  if memory is some(value) {
    options.env.push(exec.Variable { name: "STET_MEMORY", value })
  }

  :started(server) = exec.start(program, options) else panic("the server didn't start")
  if Exec.stream(server, :output)?.next() is none { panic("the server didn't start") }
  server
}

// A read that goes past its CPU limit may still be answered, and then gets 500 on a slower or
// busier machine. The server logs each one, so this finds them on any machine.
pub fn stop(take server: exec.Child) {
  check(exec.stop(server, :term, 10s) is :exited(0), "the server stops cleanly")
  log = io.read("server.log").utf8_lossy()
  if log.lines().first_where(line => line.contains("http: GET") and line.contains("its CPU limit"))
      is some(line) {
    Console.print(line)
    panic("a read needs more CPU time than its route allows")
  }
}

// Someone who has logged in, whether as an administrator or as a manager.
pub type Client { http: web.Client }

pub fn log_in(name: Str = "root") -> Client { enter("/login", name, 200) }

fn enter(path: Url, name: Str, status: Int) -> Client {
  url = settings.url("URL") else panic("URL isn't set")
  var client = Client { http: web.Client { site: web.site(url) } }
  form = json.object().put("name", name).put("password", "a long secret")
  login = client.call("POST", path, form.finish(), status)
  client.http.auth = web.bearer_from_secret(login.at("token").text(), url)
  client
}

// Signs someone up and appoints them.
pub fn Client.appoint(self, name: Str, post: Str) -> Client {
  manager = enter("/join", name, 200)
  @put("/people/{manager.get("/me").at("id").text()}/posts/{post}", "", 204)
  manager
}

pub fn Client.send(self, method: Str, path: Url, body: Str) -> web.Response {
  began = Clock.monotonic()
  sent: web.Body = if body.is_empty() { :empty } else { :bytes("application/json", body) }
  :response(reply) = @http.send(path, web.Request {
    method,
    body: sent,
    max_body: 256 << 20,
    timeout: 30s,
  }) else panic("{method} {path} got no reply")

  took = Clock.monotonic() - began
  if took > 250ms { Console.print("{method} {Str(path)} took {took}") }
  reply
}

pub fn Client.call(self, method: Str, path: Url, body: Str, status: Int) -> json.Doc {
  reply = @send(method, path, body)
  if reply.status != status {
    panic("{method} {path} got {reply.status}: {reply.body.first_items(300).utf8_lossy()}")
  }

  json.parse(if status == 204 { "null" } else { reply.body.utf8_lossy() })
}

pub fn Client.put(self, path: Url, body: Str, status: Int) { _ = @call("PUT", path, body, status) }

pub fn Client.get(self, path: Url) -> json.Doc { @call("GET", path, "", 200) }

pub fn check(holds: Bool, what: Str) {
  if not holds { panic("it isn't so that {what}") }
}

pub fn Client.add_catalogs(self) {
  @put("/types/room", `{"name":"Room"}`, 201)
  @put("/types/amenity", `{"name":"Amenity"}`, 201)
  for i in 0..chain_count { @put("/chains/{i}", `{"name":"Chain"}`, 201) }
  for i in 0..country_count { @put("/countries/{i}", `{"name":"Country"}`, 201) }
}

pub fn Client.add_hotels(self, count: Int = hotel_count) {
  _ = tasks.map_index(
    count,
    32,
    i => @put("/hotels/{i}", hotel(i % chain_count, i % country_count), 201),
  )
}

// Gives rooms an area of at least 10.
pub fn Client.add_area(self) {
  @put("/standards/group/room/area", `{"kind":"decimal","required":true,"min":10}`, 200)
}

// Gives the group the longest list, and each chain and country half of it. The chains' lists and
// the countries' have only the last choice in common, so a search for a possible value is at its
// slowest.
pub fn Client.add_interleaved_lists(self, record_type: Str, field: Str, is_required: Bool = true) {
  @put("/standards/group/{record_type}/{field}", choice_list(_ => true, is_required), 200)
  even = choice_list(n => n % 2 == 0 or n == 499, is_required)
  for i in 0..chain_count {
    @put("/standards/chain:{i}/{record_type}/{field}", even, 200)
  }

  odd = choice_list(n => n % 2 == 1, is_required)
  for i in 0..country_count {
    @put("/standards/country:{i}/{record_type}/{field}", odd, 200)
  }
}

// Returns the id of one rule in the reply to a source's demands. `restriction` is as in "min".
pub fn rule_id(reply: json.Doc, restriction: Str) -> Text {
  for rule in reply.at("rules").items() {
    if rule.at("restriction").text() == restriction { return rule.at("id").text() }
  }

  panic("the demands have no {restriction}")
}

// Sends these demands, and returns the id of their rule with this restriction.
pub fn Client.add_rule(self, path: Url, demands: Str, restriction: Str) -> Text {
  rule_id(@call("PUT", path, demands, 200), restriction)
}

// Puts the body at one numbered path after another, and returns how many were taken.
pub fn Client.put_until_refused(self, body: Str, refusals: [Int], path: fn(Int) -> Url) -> Int {
  var count = 0
  loop {
    status = Int(@send("PUT", path(count), body).status)
    if refusals.has(status) { return count }
    if status >= 300 { panic("{path(count)} got {status}") }
    count += 1
  }
}

// Returns the ids of the rules that a hotel is let off, from its first page of waivers.
pub fn Client.waived_at(self, hotel_id: Int) -> List<Text> {
  @get("/hotels/{hotel_id}/waivers").at("items").list(waiver => waiver.at("rule").at("id").text())
}
