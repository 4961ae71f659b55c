// Takes one source to its quota for waivers, on a built server that has 1 GB. Everything must still
// work, for that source and for the others, and after a restart.
import io
import json
import tasks
import ./bodies { hotel, largest_grant, naming_records }
import ./driver { Client, check, hotel_count }

const lux_area: Url = "/standards/chain:0/room/area"
const room = `{"values":{"area":40}}`

// Returns the administrator. Hotel 0 is in Lux, which is chain 0, and Inn is chain 1.
fn set_up(count: Int) -> Client {
  admin = driver.log_in()
  admin.add_catalogs()
  admin.add_area()
  admin.add_hotels(count)
  admin
}

fn try_one_chains_waivers() {
  var server = driver.start("1G")
  admin = set_up(8_200)
  (lux, paris) = (admin.appoint("lux", "chain:0"), admin.appoint("paris", "hotel:0"))
  luxs = lux.add_rule(lux_area, `{"min":30}`, "min")
  grant = naming_records(1_142)
  count = lux.put_until_refused(grant, [409], i => "/hotels/{i}/waivers/{luxs}")
  check(count >= 1_000, "there's room for 1,000")
  paris.put("/hotels/0/records/room/1", room, 201)

  driver.stop(server)
  server = driver.start("1G")
  for i in 0..=count {
    check(admin.waived_at(i).size == Int(i < count), "just the accepted waivers are there")
  }

  driver.log_in("paris").put("/hotels/0/records/room/2", room, 201)
  loosened = lux.call("PUT", lux_area, `{"min":28}`, 200)
  check(loosened.at("carried_waivers").items().count() == count, "every waiver is carried")
  driver.stop(server)
}

// Each of these grants counts as 33,319 bytes, so just 1,800 fit.
fn try_the_last_place() {
  io.remove_tree("data")
  server = driver.start("1G")
  admin = set_up(0)
  _ = tasks.map_index(1_801, 32, i => admin.put("/hotels/{i}", hotel(0, 0), 201))
  lux = admin.appoint("lux", "chain:0")
  luxs = lux.add_rule(lux_area, `{"min":30}`, "min")
  grant = naming_records(1_142)
  for i in 0..1_800 { lux.put("/hotels/{i}/waivers/{luxs}", grant, 201) }

  last: Url = "/hotels/1800/waivers/{luxs}"
  check(
    lux.call("PUT", last, grant, 409).at("message").text()
      == "A source's waivers can take 60,000,000 bytes, at all hotels together.",
    "the refusal gives the quota",
  )

  lux.put("/hotels/0/waivers/{luxs}", grant, 200)
  _ = admin.call("DELETE", "/hotels/0", "", 204)
  lux.put(last, grant, 201)
  driver.stop(server)
}

fn try_another_chains_waivers() {
  io.remove_tree("data")
  server = driver.start("1G")
  admin = set_up(0)
  for i in 0..3 { admin.put("/hotels/{i}", hotel(0, 0), 201) }
  (lux, inn) = (admin.appoint("lux", "chain:0"), admin.appoint("inn", "chain:1"))
  inns = List.filled_by(
    900,
    i => inn.add_rule("/standards/chain:1/room/{i}", `{"kind":"integer","min":1}`, "min"),
  )
  grant = naming_records(1_142)
  count = inn.put_until_refused(grant, [409], i => "/hotels/{i % 3}/waivers/{inns[i / 3]}")
  refused: Url = "/hotels/{count % 3}/waivers/{inns[count / 3]}"
  message = admin.call("PUT", refused, grant, 409).at("message").text()
  check(message.contains("at all hotels together"), "an administrator meets Inn's quota too")

  exemption = `{"hotel":"0","restriction":"min",` + grant.trim_prefix("\{")
  inn.put(
    "/standards/chain:1/amenity/fee",
    `{"kind":"integer","min":1,"waivers":[` + exemption + "]}",
    409,
  )
  check(
    inn.get("/standards/chain:1/amenity").at("items").items().count() == 0,
    "a rule isn't saved without its waiver",
  )

  admin.appoint("paris", "hotel:0").put("/hotels/0/records/room/1", room, 201)
  luxs = lux.add_rule(lux_area, `{"min":30}`, "min")
  lux.put("/hotels/0/waivers/{luxs}", grant, 201)
  _ = inn.call("DELETE", "/hotels/0/waivers/{inns[0]}", "", 204)
  inn.put(refused, grant, 201)

  _ = inn.call("DELETE", refused, "", 204)
  statuses =
    tasks.map_index(3, i => Int(inn.send("PUT", "/hotels/{i}/waivers/{inns[899]}", grant).status))
  check(statuses.sorted() == [201, 409, 409], "one of three grants at once gets the last place")
  driver.stop(server)
}

// Returns each grant with how many of it have to fit. The first two are the sizes that README.md
// promises, and the last is the one that takes the most memory for what it counts.
fn heaviest_grants() -> List<(Text, Int)> {
  letters = "abcdefghijklmnopqrstuvwxyz0123456789-_".char_list()
  short_ids = letters.flat_map(first => letters.map(second => "{first}{second}"))
  [
    (largest_grant(), 1_000),
    (naming_records(50, "🏨".repeat(200)), hotel_count),
    (json.object().put("reason", "x").put("records", short_ids[..1_025]).finish(), 1_000),
  ]
}

fn try_heaviest_grants() {
  io.remove_tree("data")
  server = driver.start("1G")
  admin = set_up(hotel_count)
  path: Url = "/standards/chain:0/amenity/floor"
  for (grant, promised) in heaviest_grants() {
    rule = admin.add_rule(path, `{"kind":"integer","choices":[5000]}`, "choices")
    _ = tasks.map_index(promised, 32, i => admin.put("/hotels/{i}/waivers/{rule}", grant, 201))

    // The 404 is for running out of hotels.
    more = admin.put_until_refused(grant, [404, 409], i => "/hotels/{promised + i}/waivers/{rule}")
    loosened = admin.call("PUT", path, `{"kind":"integer","choices":[5000,5001]}`, 200)
    check(
      loosened.at("carried_waivers").items().count() == promised + more,
      "every waiver is carried",
    )
    _ = admin.call("DELETE", path, "", 204)
  }

  driver.stop(server)
}

fn main() {
  try_one_chains_waivers()
  try_the_last_place()
  try_another_chains_waivers()
  try_heaviest_grants()
}
