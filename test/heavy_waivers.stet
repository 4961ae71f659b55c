// Gives the built server all the hotels that it may have, and the longest choice lists. However
// many waivers an office then grants, it mustn't stop a field from being changed.
import exec
import json { Json }
import ./driver { Admin, chain_count, check, choice_list, country_count, hotel_count }

data Exemption is Json { hotel: Text, restriction: Text, reason: Text = "Old" }

// Hotels whose numbers differ by this have the same chain and country.
const placement_count = chain_count * country_count

// Sends these demands as often as it takes for the waivers to fit in the bodies.
fn grant(admin: Admin, path: Url, demands: Str, exemptions: [Exemption]) {
  for some_of_them in exemptions.chunks(1_000) {
    admin.put(path, demands.trim_suffix("}") + `,"waivers":` + json.encode(some_of_them) + "}", 200)
  }
}

// No two hotels with the same chain and country get the same of these.
fn varied_waivers(restrictions: [Str]) -> List<Exemption> {
  var exemptions = List<Exemption>()
  for hotel in 0..hotel_count {
    for bit, restriction in restrictions {
      if ((hotel / placement_count) >> bit) % 2 == 1 {
        exemptions.push(Exemption { hotel: "{hotel}", restriction })
      }
    }
  }

  exemptions
}

// The chains' lists and the countries' have only the last choice in common.
fn add_lists(admin: Admin, field: Str) {
  for i in 0..chain_count {
    admin.put("/standards/chain:{i}/room/{field}", choice_list(n => n % 2 == 0 or n == 499), 200)
  }

  for i in 0..country_count {
    admin.put("/standards/country:{i}/room/{field}", choice_list(n => n % 2 == 1), 200)
  }
}

// A chain that has no hotels waives its own rules at the others'.
fn try_strangers_waivers(admin: Admin) {
  admin.put("/chains/new", `{"name":"New"}`, 201)
  demands = `{"kind":"text","required":true,"choices":["a"],"fixed":"a"}`
  exemptions = varied_waivers(["required", "choices", "fixed"])
  grant(admin, "/standards/chain:new/room/brand", demands, exemptions)
  admin.put("/standards/group/room/brand", choice_list(_ => true), 200)
  admin.put("/standards/country:0/room/brand", choice_list(n => n == 499), 200)
}

fn main() {
  server = driver.start()
  admin = driver.log_in()
  admin.add_catalogs()
  add_lists(admin, "brand")
  admin.add_hotels()
  try_strangers_waivers(admin)
  check(exec.stop(server, :term, 10s) is :exited(0), "the server stops cleanly")
}
