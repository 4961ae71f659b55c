// Takes one hotel's three sources near their quotas for both lists and waivers. The built server
// must send that hotel's whole standard every time, before a restart and after.
import json
import tasks
import ./bodies { hotel, largest_grant, most_allowed }
import ./driver { Client, check }

const sources: List<Text> = ["group", "chain:0", "country:0"]
const field_count = 3_000
const choice_count = 206

fn fill(admin: Client) {
  demands = json.object()
    .put("kind", "integer")
    .put("required", true)
    .put("choices", List.filled_by(choice_count, i => 5_000 + i))
    .finish()
  grant = largest_grant()
  _ = tasks.map_index(field_count, 16, i => {
    rule = admin.add_rule("/standards/{sources[i % 3]}/room/{i}", demands, "choices")
    admin.put("/hotels/0/waivers/{rule}", grant, 201)
  })
}

fn check_standard(admin: Client, times: Int) {
  standard = admin.get("/hotels/0/standards/room")
  whole = standard.at("fields").entries().filter(field => {
    field.value.at("choices").items().count() == choice_count + most_allowed
      and field.value.at("waivers").item(0).at("allow").items().count() == most_allowed
  })

  check(whole.size == field_count, "the standard has every field and waiver")
  sent = standard.root().json()
  for _ in 1..times {
    again = admin.send("GET", "/hotels/0/standards/room", "")
    check(again.status == 200 and again.body == sent.bytes, "the standard comes every time")
  }
}

pub fn ask_for_standard(times: Int) {
  var server = driver.start()
  admin = driver.log_in()
  admin.add_catalogs()
  admin.put("/hotels/0", hotel(0, 0), 201)
  fill(admin)
  check_standard(admin, times)

  driver.stop(server)
  server = driver.start()
  check_standard(admin, times)
  driver.stop(server)
}

// slow/value_and_waiver_quotas_repeated.stet asks 16 times.
fn main() { ask_for_standard(3) }
