// Gives each of the built server's 20,000 hotels its own allowance, and has them all need it. The
// rules must still be changed, loosened and refused.
import json
import tasks
import ./bodies { choice_list }
import ./driver { Client, chain_count, check, country_count, hotel_count }

// `allowance` is given each hotel's number, and returns JSON.
fn allow_each(admin: Client, rule: Str, allowance: fn(Int) -> Text) {
  _ = tasks.map_index(hotel_count, 32, i => {
    body = json.object().put("reason", "Old").raw("allow", allowance(i))
    admin.put("/hotels/{i}/waivers/{rule}", body.finish(), 201)
  })
}

fn count_listed(refused: json.Doc) -> Int {
  refused.at("clashes").list(clash => clash.at("hotels").items().count()).sum()
}

// Hotel number i is allowed a minimum of 20 + i / 10,000.
fn try_bounds(admin: Client) {
  path: Url = "/standards/group/room/area"
  set = admin.call("PUT", path, `{"kind":"decimal","min":30}`, 200)
  rule = set.at("rules").item(1).at("id").text()
  allow_each(admin, rule, i => "{20 + i / 10_000}.{(i % 10_000).zero_pad(4)}")
  for i in 0..chain_count {
    admin.put("/standards/chain:{i}/room/area", `{"max":22}`, 200)
  }

  admin.put(path, `{"kind":"decimal","required":true,"min":30}`, 200)
  loosened = admin.call("PUT", path, `{"kind":"decimal","required":true,"min":28}`, 200)
  check(loosened.at("carried_waivers").items().count() == hotel_count, "every bound is carried")

  refused = admin.call("PUT", path, `{"kind":"decimal","required":true,"min":28,"max":21}`, 409)
  check(count_listed(refused) == 9_999, "just the hotels that are allowed over 21 are listed")
}

// The chains' lists and the countries' have only the last choice in common, and the group's lacks
// it. It comes last in each hotel's allowance, and those nearly fill the group's quota.
fn try_lists(admin: Client) {
  path: Url = "/standards/group/room/brand"
  optional = choice_list(_ => true).replace("true", "false")
  admin.put(path, optional, 200)
  for i in 0..chain_count {
    listed = choice_list(n => n % 2 == 0 or n == 499).replace("true", "false")
    admin.put("/standards/chain:{i}/room/brand", listed, 200)
  }

  for i in 0..country_count {
    listed = choice_list(n => n % 2 == 1).replace("true", "false")
    admin.put("/standards/country:{i}/room/brand", listed, 200)
  }

  shorter = admin.call("PUT", path, choice_list(n => n < 498).replace("true", "false"), 200)
  allow_each(admin, shorter.at("rules").item(1).at("id").text(), i => {
    json.encode(
      List.filled_by(17, n => (if n < 16 { 500 + 16 * i + n } else { 499 }).zero_pad(120))
    )
  })

  admin.put(path, choice_list(n => n < 498), 200)
  loosened = admin.call("PUT", path, choice_list(n => n < 499), 200)
  check(loosened.at("carried_waivers").items().count() == hotel_count, "every list is carried")

  refused = admin.call(
    "PUT",
    "/standards/chain:0/room/brand",
    choice_list(n => n % 2 == 0 and n < 499),
    409,
  )
  check(refused.at("has_more_clashes").bool(), "each country has a clash")
}

fn main() {
  server = driver.start()
  admin = driver.log_in()
  admin.add_catalogs()
  admin.add_hotels()
  try_bounds(admin)
  try_lists(admin)
  driver.stop(server)
}
