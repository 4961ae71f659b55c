// Gives each of the built server's 20,000 hotels its own allowance, and has them all need it. The
// rules must still be changed, loosened and refused.
import json
import tasks
import ./bodies { choice_list }
import ./driver { Client, chain_count, check, hotel_count }

// `allowance` is given each hotel's number, and returns JSON.
fn allow_each(admin: Client, rule: Str, allowance: fn(Int) -> Text) {
  _ = tasks.map_index(hotel_count, 32, i => {
    body = json.object().put("reason", "Old").raw("allow", allowance(i))
    admin.put("/hotels/{i}/waivers/{rule}", body.finish(), 201)
  })
}

fn count_listed(refused: json.Doc) -> Int {
  refused.at("clashes").list(clash => clash.at("hotels").items().count()).sum()
}

// Hotel number i is allowed a minimum of 20 + i / 10,000.
fn try_bounds(admin: Client) {
  path: Url = "/standards/group/room/area"
  rule = admin.add_rule(path, `{"kind":"decimal","min":30}`, "min")
  allow_each(admin, rule, i => "{20 + i / 10_000}.{(i % 10_000).zero_pad(4)}")
  for i in 0..chain_count {
    admin.put("/standards/chain:{i}/room/area", `{"max":22}`, 200)
  }

  admin.put(path, `{"kind":"decimal","required":true,"min":30}`, 200)
  loosened = admin.call("PUT", path, `{"kind":"decimal","required":true,"min":28}`, 200)
  check(loosened.at("carried_waivers").items().count() == hotel_count, "every bound is carried")

  refused = admin.call("PUT", path, `{"kind":"decimal","required":true,"min":28,"max":21}`, 409)
  check(count_listed(refused) == 9_999, "just the hotels that are allowed over 21 are listed")
}

// The one choice that the chains and the countries share is dropped from the group's list. It comes
// last in each hotel's allowance, and those nearly fill the group's quota.
fn try_lists(admin: Client) {
  path: Url = "/standards/group/room/brand"

  // Until every hotel has its allowance, the field has no possible value, so it can't be required.
  admin.add_interleaved_lists("room", "brand", is_required: false)
  shorter = admin.add_rule(path, choice_list(n => n < 498, is_required: false), "choices")
  allow_each(admin, shorter, i => {
    json.encode(
      List.filled_by(17, n => (if n < 16 { 500 + 16 * i + n } else { 499 }).zero_pad(120))
    )
  })

  admin.put(path, choice_list(n => n < 498), 200)
  loosened = admin.call("PUT", path, choice_list(n => n < 499), 200)
  check(loosened.at("carried_waivers").items().count() == hotel_count, "every list is carried")

  refused = admin.call(
    "PUT",
    "/standards/chain:0/room/brand",
    choice_list(n => n % 2 == 0 and n < 499),
    409,
  )
  check(refused.at("has_more_clashes").bool(), "each country has a clash")
}

fn main() {
  server = driver.start()
  admin = driver.log_in()
  admin.add_catalogs()
  admin.add_hotels()
  try_bounds(admin)
  try_lists(admin)
  driver.stop(server)
}
