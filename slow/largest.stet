// Runs the built server at its quotas, and prints how long the heaviest requests take. It takes
// about a minute. Run it in an empty folder, with the server's path in PROGRAM, a free port in PORT
// and that port's address in URL.
import exec
import json
import settings
import tasks
import web

const hotel_count = 20_000
const record_count = 20_000
const field_count = 1_240  // At four rules each, that's nearly the 5,000 that a source may have.
const chain_count = 12
const country_count = 199

fn start() -> exec.Child {
  program = settings.program("PROGRAM") else panic("PROGRAM isn't set")
  options = exec.Start {
    output: :pipe,
    env: [
      exec.Variable { name: "ADMIN_NAME", value: "root" },
      exec.Variable { name: "ADMIN_PASSWORD", value: "a long secret" },
    ],
    overrides: exec.any_environment(),
  }

  :started(server) = exec.start(program, options) else panic("the server didn't start")
  if Exec.stream(server, :output)?.next() is none { panic("the server didn't start") }
  server
}

type Admin { client: web.Client }

fn Admin.call(self, method: Str, path: Url, body: Str, status: Int) -> json.Doc {
  began = Clock.monotonic()
  sent: web.Body = if body.is_empty() { :empty } else { :bytes("application/json", body) }
  :response(reply) = @client.send(path, web.Request { method, body: sent, max_body: 256 << 20 })
    else panic("{method} {path} got no reply")
  if reply.status != status {
    panic("{method} {path} got {reply.status}: {reply.body.first_items(300).utf8_lossy()}")
  }

  took = Clock.monotonic() - began
  if took > 250ms { Console.print("{method} {Str(path)} took {took}") }
  json.parse(if status == 204 { "null" } else { reply.body.utf8_lossy() })
}

fn Admin.put(self, path: Url, body: Str, status: Int) { _ = @call("PUT", path, body, status) }

fn Admin.get(self, path: Url) -> json.Doc { @call("GET", path, "", 200) }

fn check(holds: Bool, what: Str) {
  if not holds { panic("it isn't so that {what}") }
}

fn hotel(chain: Int, country: Int) -> Text {
  json.object().put("name", "Hotel").put("chain", "{chain}").put("country", "{country}").finish()
}

fn Admin.add_catalogs(self) {
  @put("/types/room", `{"name":"Room"}`, 201)
  @put("/types/amenity", `{"name":"Amenity"}`, 201)
  for i in 0..chain_count { @put("/chains/{i}", `{"name":"Chain"}`, 201) }
  for i in 0..country_count { @put("/countries/{i}", `{"name":"Country"}`, 201) }
}

fn Admin.add_hotels(self) {
  _ = tasks.map_index(
    hotel_count,
    32,
    i => @put("/hotels/{i}", hotel(i % chain_count, i % country_count), 201),
  )
}

// Demands a required text, out of the numbered choices that `is_chosen` picks from 500.
fn choice_list(is_chosen: fn(Int) -> Bool) -> Text {
  choices = List.filled_by(500, i => i).filter(is_chosen).map(i => i.zero_pad(120))
  json.object().put("kind", "text").put("required", true).put("choices", choices).finish()
}

// The chains' lists and the countries' have only the last choice in common.
fn Admin.add_longest_lists(self) {
  @put("/standards/group/amenity/brand", choice_list(_ => true), 200)
  for i in 0..chain_count {
    @put("/standards/chain:{i}/amenity/brand", choice_list(n => n % 2 == 0 or n == 499), 200)
  }

  for i in 0..country_count {
    @put("/standards/country:{i}/amenity/brand", choice_list(n => n % 2 == 1), 200)
  }
}

fn Admin.try_longest_lists(self) {
  @put("/standards/group/amenity/brand", choice_list(n => n > 0), 200)
  refused = @call("PUT", "/standards/group/amenity/brand", choice_list(n => n < 499), 409)
  check(refused.at("has_more_clashes").bool(), "there are many clashes")
}

// Hotel 0 gets all the records that it may have, and then all the rules.
fn Admin.fill_hotel(self) {
  demands = `{"kind":"integer","min":1,"max":9,"choices":[1,2,3]}`
  @put("/standards/group/room/0", demands, 200)
  _ = tasks.map_index(
    record_count,
    32,
    i => @put("/hotels/0/records/room/{i}", `{"values":{"0":1}}`, 201),
  )
  @put("/hotels/0/records/room/9999", `{"values":{"0":2}}`, 200)
  for source in ["group", "chain:0", "chain:1", "country:0"] {
    _ = tasks.map_index(field_count, 8, i => @put("/standards/{source}/room/{i}", demands, 200))
  }
}

fn Admin.try_largest_records(self) {
  var values = json.object()
  for i in 0..field_count { values = values.put("{i}", 1) }
  record = json.object().object("values", values).finish()
  _ = tasks.map_index(500, 8, i => @put("/hotels/0/records/room/{10_000 + i}", record, 200))
  _ = @get("/hotels/0/records/room?limit=500")
}

fn Admin.try_most_failures(self) {
  demands = `{"required":true,"min":3,"choices":[3],"fixed":3}`
  _ = tasks.map_index(field_count, 8, i => @put("/standards/chain:2/room/{i}", demands, 200))
  preview = @get("/hotels/0/rebranding/2?limit=500")
  check(preview.at("failing").at("next").has_value(), "the failures take several pages")
}

// Every hotel gets a waiver of one rule, and then the rule goes.
fn Admin.try_most_waivers(self) {
  added = @call("PUT", "/standards/group/amenity/fee", `{"kind":"decimal","max":9}`, 200)
  rule = added.at("rules").item(1).at("id").text()
  _ = tasks.map_index(
    hotel_count,
    32,
    i => @put("/hotels/{i}/waivers/{rule}", `{"reason":"Old"}`, 201),
  )
  changed = @call("PUT", "/standards/group/amenity/fee", `{"kind":"decimal","max":8}`, 200)
  check(changed.at("ended_waivers").items().count() == hotel_count, "every waiver ends")
}

fn Admin.try_rebranding(self) {
  _ = @get("/hotels/0/standards/room")
  @put("/standards/chain:1/room/0", `{"fixed":1}`, 200)
  failing =
    @get("/hotels/0/rebranding/1").at("failing").at("items").list(item => item.at("id").text())
  check(failing == ["9999"], "the preview finds the last record")
  @put("/hotels/0", hotel(1, 0), 200)
}

fn main() {
  url = settings.url("URL") else panic("URL isn't set")
  var admin = Admin { client: web.Client { site: web.site(url) } }, server = start()
  login = admin.call("POST", "/login", `{"name":"root","password":"a long secret"}`, 200)
  admin.client.auth = web.bearer_from_secret(login.at("token").text(), url)

  admin.add_catalogs()
  admin.add_longest_lists()
  admin.add_hotels()
  admin.put("/hotels/extra", hotel(0, 0), 409)
  admin.try_longest_lists()
  admin.fill_hotel()
  admin.put("/hotels/0/records/room/extra", `{"values":{}}`, 409)
  admin.try_largest_records()
  admin.try_most_failures()
  admin.try_most_waivers()

  _ = exec.stop(server, :kill, 0s)
  server = start()
  admin.try_rebranding()
  _ = admin.call("DELETE", "/hotels/0", "", 204)
  check(exec.stop(server, :term, 10s) is :exited(0), "the server stops cleanly")
}
