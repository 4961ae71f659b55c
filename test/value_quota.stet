// Gives each of a hotel's sources all the values that the built server takes, in several shapes.
// Every reply that describes those rules must still be whole.
import json
import tasks
import ./bodies { hotel }
import ./driver { Client, check }

const max_fields = 1_600
const sources: List<Text> = ["group", "chain:0", "country:0"]

// No two sources share a field, so that a standard has every list twice.
fn field(source: Str, number: Int) -> Text { "{source[..2]}{number}" }

fn texts(count: Int, filler: Str) -> List<Text> { List.filled_by(count, i => "{i}{filler}") }

// None of these allows 0.
fn shapes() -> List<Text> {
  [
    json.object().put("kind", "text").put("choices", texts(500, "a".repeat(120))).finish(),
    json.object().put("kind", "text").put("choices", texts(500, "\u{1}".repeat(20))).finish(),
    json.object().put("kind", "integer").put("choices", List.filled_by(500, i => i + 1)).finish(),
    json.object().put("kind", "text").put("fixed", "a".repeat(65_000)).finish(),
  ]
}

// Saves a record that has 0 in every field, and returns it. Another chain defines them.
fn add_record(admin: Client) -> Text {
  names = sources.flat_map(source => List.filled_by(max_fields, i => field(source, i)))
  _ = tasks.map(names, 8, name => {
    admin.put("/standards/chain:1/room/{name}", `{"kind":"integer"}`, 200)
  })

  record = json.object().put("values", Map.of(names, name => (name, 0))).finish()
  admin.put("/hotels/0/records/room/1", record, 201)
  record
}

// Adds fields until the source has no more room, and returns their paths.
fn fill(admin: Client, source: Str, demands: Str) -> List<Url> {
  var added = List<Url>()
  for i in 0..max_fields {
    path: Url = "/standards/{source}/room/{field(source, i)}"
    status = admin.send("PUT", path, demands).status
    if status == 409 { break }
    check(status == 200, "{source} can add a field")
    added.push(path)
  }

  check(added.size >= 50, "{source} has room for 50 of the largest rules")
  added
}

fn count_valued(rules: [json.Node]) -> Int {
  rules.count(rule => rule.at("restriction").text() is "choices" | "fixed")
}

fn check_replies(admin: Client, record: Str, count: Int) {
  standard = admin.get("/hotels/0/standards/room")
  check(standard.at("fields").entries().count() == count, "the standard has every field")

  refusal = admin.call("PUT", "/hotels/0/records/room/1", record, 422)
  check(count_valued(refusal.at("rules").items().list()) == count, "a refusal names every rule")

  today = admin.get("/hotels/0/failing-records")
  preview = admin.get("/hotels/0/rebranding/0")
  for report in [today.root(), preview.at("failing")] {
    described = report.at("rules").entries().map(member => member.value)
    check(count_valued(described) == count, "a report describes every rule")
  }
}

fn main() {
  server = driver.start()
  admin = driver.log_in()
  admin.add_catalogs()
  admin.put("/hotels/0", hotel(0, 0), 201)
  record = add_record(admin)
  for demands in shapes() {
    added = sources.flat_map(source => fill(admin, source, demands))
    check_replies(admin, record, added.size)
    for path in added { _ = admin.call("DELETE", path, "", 204) }
  }

  driver.stop(server)
}
