// Gives the built server all the hotels that it may have, and the longest choice lists. However
// many waivers an office then grants, it mustn't stop a field from being changed.
import json
import tasks
import ./bodies { Exemption, waivable, with_waivers }
import ./driver { Client, chain_count, check, country_count, hotel_count, rule_id }

// Hotels whose numbers differ by this have the same chain and country.
const placement_count = chain_count * country_count

// Sends these demands as often as it takes for the waivers to fit in the bodies.
fn grant(admin: Client, path: Url, demands: Str, exemptions: [Exemption]) {
  for some_of_them in exemptions.chunks(1_000) {
    admin.put(path, with_waivers(demands, some_of_them), 200)
  }
}

// The hotels with one chain and country get every combination of these between them.
fn varied_waivers(restrictions: [Str]) -> List<Exemption> {
  var exemptions = List<Exemption>()
  for hotel in 0..hotel_count {
    for bit, restriction in restrictions {
      if ((hotel / placement_count) >> bit) % 2 == 1 {
        exemptions.push(Exemption { hotel: "{hotel}", restriction })
      }
    }
  }

  exemptions
}

// Returns how long another country takes to change its rules.
fn time_change(admin: Client, field: Str, demands: Str) -> Duration {
  began = Clock.monotonic()
  admin.put("/standards/country:1/room/{field}", demands, 200)
  Clock.monotonic() - began
}

// The two fields have the same rules, and only one has waivers. No hotel needs them to comply, so
// they should cost a change nothing. The best of three is compared, since the machine may be busy.
fn try_needless_waivers(admin: Client, source: Str) {
  last = 499.zero_pad(120)
  demands = json.object()
    .put("required", true)
    .put("choices", [last])
    .put("fixed", last)
    .put("kind", "text")
    .finish()
  admin.put("/standards/{source}/room/twin", demands, 200)
  exemptions = varied_waivers(["required", "choices", "fixed"])
  grant(admin, "/standards/{source}/room/brand", demands, exemptions)

  var waived = 1h, plain = 1h
  for change in [`{"choices":["` + last + `"]}`, `{"fixed":"` + last + `"}`, `{"required":true}`] {
    waived = min(waived, time_change(admin, "brand", change))
    plain = min(plain, time_change(admin, "twin", change))
  }

  check(waived < plain * 3 + 100ms, "a change is as quick with {source}'s waivers as without")
}

// Every hotel is let off all five of a chain's rules that can be waived.
fn waive_everything(admin: Client, path: Url) {
  exemptions = List.filled_by(hotel_count, i => i).flat_map(hotel => {
    waivable.map(restriction => Exemption { hotel: "{hotel}", restriction })
  })

  demands = `{"kind":"integer","required":true,"min":1,"max":9,"choices":[1,2],"fixed":1}`
  grant(admin, path, demands, exemptions)
}

fn try_ending_most_waivers(admin: Client) {
  path: Url = "/standards/chain:1/room/fee"
  waive_everything(admin, path)
  changed = admin.call("PUT", path, `{"kind":"integer","min":2}`, 200)
  check(changed.at("ended_waivers").items().count() == 5 * hotel_count, "every waiver ends")

  waive_everything(admin, path)
  _ = admin.call("DELETE", path, "", 204)
}

// Lets this many hotels off both bounds and a list, and loosens all three.
pub fn try_carrying_waivers(admin: Client, count: Int, reason_length: Int) {
  path: Url = "/standards/chain:1/amenity/stars"
  added = admin.call("PUT", path, `{"kind":"integer","min":3,"max":4,"choices":[3]}`, 200)
  reason = json.object().put("reason", "🏨".repeat(reason_length)).finish()
  for restriction in ["min", "max", "choices"] {
    rule = rule_id(added, restriction)
    _ = tasks.map_index(count, 32, i => admin.put("/hotels/{i}/waivers/{rule}", reason, 201))
  }

  loosened = admin.call("PUT", path, `{"kind":"integer","min":2,"max":5,"choices":[3,4]}`, 200)
  check(loosened.at("carried_waivers").items().count() == 3 * count, "every waiver is carried")
  _ = admin.call("DELETE", path, "", 204)
}

fn main() {
  server = driver.start()
  admin = driver.log_in()
  admin.add_catalogs()
  admin.put("/chains/new", `{"name":"No hotels yet"}`, 201)
  for field in ["brand", "twin"] { admin.add_interleaved_lists("room", field) }
  admin.add_hotels()
  for source in ["chain:new", "country:0", "chain:0", "group"] {
    try_needless_waivers(admin, source)
  }

  try_ending_most_waivers(admin)

  // That fills a chain's quota with the longest reasons. slow/hotel_rule_and_record_quotas.stet
  // tries every hotel.
  try_carrying_waivers(admin, 2_439, reason_length: 2_000)
  driver.stop(server)
}
