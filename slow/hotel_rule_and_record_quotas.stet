// Runs the built server at its quotas, and prints how long the heaviest requests take. It takes
// two or three minutes. Run it in an empty folder, with the server's path in PROGRAM, a free port
// in PORT and that port's address in URL.
import exec
import json
import tasks
import ../test/bodies { choice_list, hotel }
import ../test/driver { Client, check, hotel_count }
import ../test/hotel_quota_with_waivers { try_carrying_waivers }

const record_count = 20_000
const field_count = 1_240  // At four rules each, that's nearly the 5,000 that a source may have.

fn try_longest_lists(admin: Client) {
  admin.put("/standards/group/amenity/brand", choice_list(n => n > 0), 200)
  refused = admin.call("PUT", "/standards/group/amenity/brand", choice_list(n => n < 499), 409)
  check(refused.at("has_more_clashes").bool(), "there are many clashes")
}

// Hotel 0 gets all the records that it may have, and then all the rules.
fn fill_hotel(admin: Client) {
  demands = `{"kind":"integer","min":1,"max":9,"choices":[1,2,3]}`
  admin.put("/standards/group/room/0", demands, 200)
  _ = tasks.map_index(
    record_count,
    32,
    i => admin.put("/hotels/0/records/room/{i}", `{"values":{"0":1}}`, 201),
  )
  admin.put("/hotels/0/records/room/9999", `{"values":{"0":2}}`, 200)
  for source in ["group", "chain:0", "chain:1", "country:0"] {
    _ = tasks.map_index(
      field_count,
      8,
      i => admin.put("/standards/{source}/room/{i}", demands, 200),
    )
  }
}

fn try_largest_records(admin: Client) {
  var values = json.object()
  for i in 0..field_count { values = values.put("{i}", 1) }
  record = json.object().object("values", values).finish()
  _ = tasks.map_index(500, 8, i => admin.put("/hotels/0/records/room/{10_000 + i}", record, 200))
  _ = admin.get("/hotels/0/records/room?limit=500")
}

fn try_most_failures(admin: Client) {
  demands = `{"required":true,"min":3,"choices":[3],"fixed":3}`
  _ = tasks.map_index(field_count, 8, i => admin.put("/standards/chain:2/room/{i}", demands, 200))
  preview = admin.get("/hotels/0/rebranding/2?limit=500")
  check(preview.at("failing").at("next").has_value(), "the failures take several pages")
}

// Every hotel gets a waiver of one rule, and then the rule goes.
fn try_most_waivers(admin: Client) {
  rule = admin.add_rule("/standards/group/amenity/fee", `{"kind":"decimal","max":9}`, "max")
  _ = tasks.map_index(
    hotel_count,
    32,
    i => admin.put("/hotels/{i}/waivers/{rule}", `{"reason":"Old"}`, 201),
  )
  changed = admin.call("PUT", "/standards/group/amenity/fee", `{"kind":"decimal","max":8}`, 200)
  check(changed.at("ended_waivers").items().count() == hotel_count, "every waiver ends")
}

fn try_rebranding(admin: Client) {
  _ = admin.get("/hotels/0/standards/room")
  admin.put("/standards/chain:1/room/0", `{"fixed":1}`, 200)
  failing =
    admin.get("/hotels/0/rebranding/1").at("failing").at("items").list(item => item.at("id").text())
  check(failing == ["9999"], "the preview finds the last record")
  admin.put("/hotels/0", hotel(1, 0), 200)
}

fn main() {
  var server = driver.start()
  admin = driver.log_in()
  admin.add_catalogs()
  admin.add_interleaved_lists("amenity", "brand")
  admin.add_hotels()
  admin.put("/hotels/extra", hotel(0, 0), 409)
  try_longest_lists(admin)
  fill_hotel(admin)
  admin.put("/hotels/0/records/room/extra", `{"values":{}}`, 409)
  try_largest_records(admin)
  try_most_failures(admin)
  try_most_waivers(admin)
  try_carrying_waivers(admin, hotel_count, reason_length: 200)  // That fills a chain's quota.

  _ = exec.stop(server, :kill, 0s)
  server = driver.start()
  try_rebranding(admin)
  _ = admin.call("DELETE", "/hotels/0", "", 204)
  driver.stop(server)
}
