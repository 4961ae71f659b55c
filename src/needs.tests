// How many records still need each waiver, and who is told.
import json
import tasks
import server/scenarios { Reply, TestClient, kill, start }
import ./scenes {
  Group, demand, manager, place_hotel, put_room, rule_id, waive, waive_partly, with_lux_minimum,
}

with scenarios

// Saves new rooms with these areas, numbered from 101.
fn Group.add_rooms(self, hotel: Str, areas: [Str]) {
  for at, area in areas {
    expect put_room(@admin, hotel, "{101 + at}", `{"area":` + area + "}").status() == 201
  }
}

// Returns the count that Lux's manager is shown in the list, for the waiver of this rule.
fn Group.needed_by(self, hotel: Str, rule: Str) -> Int {
  listed = json.parse(@lux.get("/hotels/{hotel}/waivers").body)
  for waiver in listed.at("items").items() {
    if waiver.at("rule").at("id").text() == rule { return waiver.at("needed_by").int() }
  }

  panic("there's no such waiver")
}

test "a count follows the records, and a waiver that none needs stays" {
  with_lux_minimum(group => {
    granted = waive(group.lux, "paris", group.large)
    expect granted.status() == 201 and granted.int_at("needed_by") == 0
    group.add_rooms("paris", ["22", "29.9", "30"])
    expect group.needed_by("paris", group.large) == 2
    expect put_room(group.admin, "paris", "101", `{"area":31}`).status() == 200
    expect group.needed_by("paris", group.large) == 1
    expect group.admin.delete("/hotels/paris/records/room/102").status() == 204
    expect group.needed_by("paris", group.large) == 0
    expect group.lux.delete("/hotels/paris/waivers/{group.large}").status() == 204
  })
}

test "a replaced waiver counts only the records that it covers and lets through" {
  with_lux_minimum(group => {
    expect waive(group.lux, "paris", group.large).status() == 201
    group.add_rooms("paris", ["22", "29.9", "30"])
    for (scope, count) in [
      (`"allow":25`, 1),
      (`"records":["101","103","999"]`, 1),
      (`"allow":25,"records":["101"]`, 0),
    ] {
      replaced = waive_partly(group.lux, "paris", group.large, scope)
      expect replaced.status() == 200 and replaced.int_at("needed_by") == count
      expect group.needed_by("paris", group.large) == count
    }
  })
}

test "each waiver is judged by its own rule alone" {
  with_lux_minimum(group => {
    least = rule_id(group.admin, "group", "area", "min")
    expect waive(group.admin, "paris", least).status() == 201
    expect waive(group.lux, "paris", group.large).status() == 201
    group.add_rooms("paris", ["8", "22", "31"])
    expect group.needed_by("paris", least) == 1 and group.needed_by("paris", group.large) == 2

    expect group.admin.delete("/hotels/paris/waivers/{least}").status() == 204
    failing = group.lux.get("/hotels/paris/failing-records")
    expect failing.int_at("items.size") == 1 and failing.text_at("items.0.id") == "101"
    expect group.needed_by("paris", group.large) == 2
    expect group.lux.get("/hotels/paris/failing-records").body == failing.body
  })
}

test "a missing value needs only a waiver of required, and another type's record needs none" {
  with_lux_minimum(group => {
    required = rule_id(group.admin, "group", "area", "required")
    expect waive(group.admin, "paris", required).status() == 201
    expect waive(group.lux, "paris", group.large).status() == 201
    expect put_room(group.admin, "paris", "101", `{}`).status() == 201
    expect group.admin.put("/types/terrace", `{"name":"Terrace"}`).status() == 201
    expect group.admin.put("/standards/group/terrace/area", `{"kind":"decimal"}`).status() == 200
    for (id, record) in [("1", `{"values":{"area":12}}`), ("2", `{"values":{}}`)] {
      expect group.admin.put("/hotels/paris/records/terrace/{id}", record).status() == 201
    }

    expect group.needed_by("paris", required) == 1 and group.needed_by("paris", group.large) == 0
  })
}

test "a carried waiver is counted by its loosened rule, and a standard shows no count" {
  with_lux_minimum(group => {
    expect waive_partly(group.lux, "paris", group.large, `"allow":22`).status() == 201
    group.add_rooms("paris", ["22", "26", "29"])
    expect group.needed_by("paris", group.large) == 3

    loosened = demand(group.lux, "chain:lux", "area", `{"min":26}`)
    expect not loosened.contains("needed_by")
    expect group.needed_by("paris", loosened.text_at("rules.0.id")) == 1
    kill()
    start([])
    expect group.needed_by("paris", loosened.text_at("rules.0.id")) == 1

    loosest = demand(group.lux, "chain:lux", "area", `{"min":20}`).text_at("rules.0.id")
    expect group.needed_by("paris", loosest) == 0
    standard = group.lux.get("/hotels/paris/standards/room")
    expect standard.int_at("fields.area.waivers.size") == 1 and not standard.contains("needed_by")
  })
}

test "each hotel counts its own records" {
  with_lux_minimum(group => {
    all_beds = `{"kind":"text","choices":["king","twin","futon"]}`
    expect demand(group.admin, "group", "bed", all_beds).status() == 200
    beds =
      demand(group.lux, "chain:lux", "bed", `{"choices":["king","twin"]}`).text_at("rules.0.id")
    for hotel in ["paris", "nice"] {
      expect waive_partly(group.lux, hotel, beds, `"allow":["futon"]`).status() == 201
    }

    for (hotel, id, bed) in [
      ("paris", "1", "futon"),
      ("paris", "2", "futon"),
      ("paris", "3", "king"),
      ("nice", "1", "futon"),
    ] {
      room = json.object().put("area", 31).put("bed", bed).finish()
      expect put_room(group.admin, hotel, id, room).status() == 201
    }

    expect group.needed_by("paris", beds) == 2 and group.needed_by("nice", beds) == 1
  })
}

test "a waiver ahead of a rebranding is counted as though its rule bound the hotel" {
  with_lux_minimum(group => {
    group.add_rooms("osaka", ["24", "21", "35"])
    granted = waive_partly(group.admin, "osaka", group.large, `"allow":22`)
    expect granted.status() == 201 and granted.int_at("needed_by") == 1

    // Until it has the hotel, Lux could otherwise learn a room's area by trying allowances.
    probe = waive_partly(group.lux, "osaka", group.large, `"allow":22`)
    expect probe.status() == 200 and not probe.contains("needed_by")
    expect not group.lux.get("/hotels/osaka/waivers").contains("needed_by")

    expect place_hotel(group.admin, "osaka", "lux", "jp").status() == 200
    expect group.needed_by("osaka", group.large) == 1
  })
}

test "a repeated grant has its first count, for as long as its sender oversees the hotel" {
  with_lux_minimum(group => {
    expect waive(group.lux, "paris", group.large).status() == 201
    group.add_rooms("paris", ["22"])
    lux = group.lux.with_header("idempotency-key", "once")
    grant = `{"reason":"An \"é\"\n","allow":20.5}`
    path = "/hotels/paris/waivers/{group.large}"
    first = lux.put(path, grant)
    expect first.int_at("needed_by") == 1
    expect group.admin.delete("/hotels/paris/records/room/101").status() == 204
    expect lux.put(path, grant).body == first.body

    expect place_hotel(group.admin, "paris", "inn", "fr").status() == 200
    repeated = lux.put(path, grant)
    expect repeated.status() == 200 and repeated.header("x-already-done") != ""
    expect repeated.body == first.body.replace(`,"needed_by":1`, "")
    expect group.admin.get("/hotels/paris/waivers").int_at("items.size") == 0
  })
}

test "a grant that's made while its hotel is rebranded has a count only if it came first" {
  with_lux_minimum(group => {
    expect waive(group.lux, "paris", group.large).status() == 201
    group.add_rooms("paris", ["22", "29"])
    replies = simulate(only: [], () => tasks.map_index(3, i => match i {
      0 => waive(group.lux, "paris", group.large)
      1 => place_hotel(group.admin, "paris", "inn", "fr")
      else => put_room(group.admin, "paris", "103", `{"area":35}`)
    }))

    // The move ends the first waiver, so a grant that comes after it is a new one.
    count = json.parse(replies[0].body).at("needed_by").opt_int()
    expect (replies[0].status(), count) is (200, some(2)) | (201, none)
  })
}

test "only those who oversee a hotel are shown its counts" {
  with_lux_minimum(group => {
    expect waive(group.lux, "paris", group.large).status() == 201
    group.add_rooms("paris", ["22"])
    for (name, post, oversees) in [
      ("bob", "hotel:paris", true),
      ("cat", "country:fr", true),
      ("dan", "hotel:nice", false),
      ("eve", "chain:inn", false),
      ("fay", "country:jp", false),
    ] {
      listed = json.parse(manager(group.admin, name, post).get("/hotels/paris/waivers").body)
      expect listed.at("items").list(waiver => waiver.at("needed_by").opt_int())
        == [if oversees { some(1) } else { none }]
    }
  })
}
