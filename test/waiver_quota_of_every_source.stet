// Has the group and every chain and country fill their room for waivers at one hotel. The built
// server must still answer for that hotel, move it and remove it.
import tasks
import ./bodies { Exemption, hotel, waivable, with_waivers }
import ./driver { Client, chain_count, check, country_count }

const six_rules = `{"kind":"integer","required":true,"min":1,"max":9,"choices":[1],"fixed":1}`
const waived_fields = 200  // Five waivers on each fill a source's room.
const most_fields = 833    // That's nearly the 5,000 rules that a source may have.

// The hotel starts under the first three, and moves to the last two.
const own_sources: List<Text> = ["group", "chain:0", "country:0", "chain:1", "country:1"]

fn fill(admin: Client, source: Str) {
  waived =
    with_waivers(six_rules, waivable.map(restriction => Exemption { hotel: "0", restriction }))
  _ = tasks.map_index(if own_sources.has(source) { most_fields } else { waived_fields }, 16, i => {
    field = "{source.replace(":", "-")}-{i}"
    admin.put(
      "/standards/{source}/room/{field}",
      if i < waived_fields { waived } else { six_rules },
      200,
    )
  })
}

// The hotel's one record is empty, so it breaks a rule for each field that isn't waived.
fn check_replies(admin: Client) {
  fields = admin.get("/hotels/0/standards/room")
    .at("fields")
    .entries()
    .map(field => field.value.at("waivers").items().count())
  check(fields.size == 3 * most_fields and fields.sum() == 3_000, "the standard is whole")

  broken = 3 * (most_fields - waived_fields)
  refusal = admin.call("PUT", "/hotels/0/records/room/1", `{"values":{}}`, 422)
  check(refusal.at("rules").items().count() == broken, "a refusal counts the waivers")

  today = admin.get("/hotels/0/failing-records")
  preview = admin.get("/hotels/0/rebranding/1")
  for report in [today.root(), preview.at("failing")] {
    violations = report.at("items").item(0).at("violations")
    check(violations.items().count() == broken, "a report counts the waivers")
  }
}

fn main() {
  server = driver.start()
  admin = driver.log_in()
  admin.add_catalogs()
  admin.put("/hotels/0", hotel(0, 0), 201)
  admin.put("/hotels/0/records/room/1", `{"values":{}}`, 201)
  fill(admin, "group")
  for i in 0..chain_count { fill(admin, "chain:{i}") }
  for i in 0..country_count { fill(admin, "country:{i}") }

  check_replies(admin)
  admin.put("/hotels/0", hotel(1, 1), 200)
  check_replies(admin)

  first = admin.get("/hotels/0/waivers").at("items").item(0).at("rule").at("id").text()
  _ = admin.call("DELETE", "/hotels/0/waivers/{first}", "", 204)
  _ = admin.call("DELETE", "/hotels/0", "", 204)
  admin.put("/hotels/0", hotel(0, 0), 201)
  check(admin.get("/hotels/0/waivers").at("items").items().count() == 0, "its waivers are gone")
  driver.stop(server)
}
