// Fills one hotel's room for waivers from its three sources, each with the longest reason and the
// most values that fit in an allowance. Every reply that shows those must still be whole.
import json
import tasks
import ./bodies { hotel, largest_grant, most_allowed }
import ./driver { Client, check }

const sources: List<Text> = ["group", "chain:0", "country:0"]
const waiver_count = 3_000
const record_count = 100

fn fill(admin: Client) {
  grant = largest_grant()
  _ = tasks.map_index(waiver_count, 16, i => {
    demands = `{"kind":"integer","required":true,"fixed":5000}`
    rule = admin.add_rule("/standards/{sources[i % 3]}/room/{i}", demands, "fixed")
    admin.put("/hotels/0/waivers/{rule}", grant, 201)
  })
}

fn record(value: Int) -> Text {
  json.object()
    .put("values", Map.of(List.filled_by(waiver_count, i => i), i => ("{i}", value)))
    .finish()
}

// Saves records that will break every rule, while another chain defines their fields.
fn add_records(admin: Client) {
  _ = tasks.map_index(waiver_count, 16, i => {
    admin.put("/standards/chain:1/room/{i}", `{"kind":"integer"}`, 200)
  })

  for id in 0..record_count { admin.put("/hotels/0/records/room/{id}", record(4_000), 201) }
}

fn count_allowed(views: json.Node) -> Int {
  views.list(view => view.at("allow").items().count()).sum()
}

fn check_replies(admin: Client) {
  standard = admin.get("/hotels/0/standards/room")
  listed = standard.at("fields").entries().map(field => {
    field.value.at("choices").items().count() + count_allowed(field.value.at("waivers"))
  })

  check(listed.sum() == waiver_count * (2 * most_allowed + 1), "the standard is whole")

  admin.put("/hotels/0/records/room/allowed", record(0), 201)
  refusal = admin.call("PUT", "/hotels/0/records/room/0", record(4_000), 422)
  all_values = waiver_count * most_allowed
  check(count_allowed(refusal.at("rules")) == all_values, "a refusal has every allowance")

  today = admin.get("/hotels/0/failing-records?limit=500")
  preview = admin.get("/hotels/0/rebranding/0?limit=500")
  for report in [today.root(), preview.at("failing")] {
    violations = report.at("items").item(0).at("violations")
    check(count_allowed(violations) == all_values, "a report has every allowance")
    check(report.at("next").has_value(), "the failures take several pages")
  }
}

fn main() {
  server = driver.start()
  admin = driver.log_in()
  admin.add_catalogs()
  admin.put("/hotels/0", hotel(0, 0), 201)
  add_records(admin)
  fill(admin)
  check_replies(admin)

  first = admin.get("/hotels/0/waivers?limit=500").at("items").item(0).at("rule").at("id").text()
  _ = admin.call("DELETE", "/hotels/0/waivers/{first}", "", 204)
  admin.put("/hotels/0", hotel(1, 1), 200)
  _ = admin.call("DELETE", "/hotels/0", "", 204)
  driver.stop(server)
}
