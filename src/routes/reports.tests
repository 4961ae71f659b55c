import server/scenarios { Reply, TestClient }
import ../scenes {
  demand, manager, place_hotel, put_room, rule_at, set_up_rooms, waive, with_server,
}

with scenarios

// Osaka, an Inn, has rooms of 20, 40 and 25. Lux wants 30.
fn set_up_osaka() -> TestClient {
  admin = set_up_rooms()
  expect put_room(admin, "osaka", "1", `{"area":20,"bed":"twin"}`).status() == 201
  expect put_room(admin, "osaka", "2", `{"area":40,"bed":"king"}`).status() == 201
  expect put_room(admin, "osaka", "3", `{"area":25,"bed":"king"}`).status() == 201
  expect demand(admin, "chain:lux", "area", `{"min":30}`).status() == 200
  admin
}

const as_lux = "/hotels/osaka/rebranding/lux"

fn ids_at(reply: Reply, path: Str) -> Text {
  List.filled_by(reply.int_at("{path}.size"), i => reply.text_at("{path}.{i}.id")).join(" ")
}

test "a preview changes nothing, and names the records that then do fail" {
  with_server(() => {
    admin = set_up_osaka()
    shown = admin.get(as_lux)
    expect shown.json_at("can_rebrand") == "true" and ids_at(shown, "failing.items") == "1 3"
    broken = shown.text_at("failing.items.0.violations.0.rule")
    expect rule_at(shown, "failing.rules.{broken}") == "chain:lux min 30"
    expect ids_at(admin.get("/hotels/osaka/failing-records"), "items") == ""

    expect place_hotel(admin, "osaka", "lux", "jp").status() == 200
    expect ids_at(admin.get("/hotels/osaka/failing-records"), "items") == "1 3"
  })
}

test "a preview keeps the country's rules, drops the old chain's and counts early waivers" {
  with_server(() => {
    admin = set_up_osaka()
    expect demand(admin, "chain:inn", "area", `{"max":35}`).status() == 200
    expect demand(admin, "country:jp", "bed", `{"fixed":"king"}`).status() == 200
    shown = admin.get(as_lux)
    expect ids_at(shown, "failing.items") == "1 3"
    expect shown.json_at("failing.items.0.fails_today") == "true"
    expect shown.json_at("failing.items.1.fails_today") == "false"

    large = shown.text_at("failing.items.1.violations.0.rule")
    expect waive(admin, "osaka", large).status() == 201
    expect ids_at(admin.get(as_lux), "failing.items") == "1"
  })
}

test "each record is held to its own type's rules, on whichever page" {
  with_server(() => {
    admin = set_up_osaka()
    expect admin.put("/types/amenity", `{"name":"Amenity"}`).status() == 201
    expect admin.put("/standards/group/amenity/area", `{"kind":"decimal"}`).status() == 200
    expect admin.put("/hotels/osaka/records/amenity/sauna", `{"values":{"area":5}}`).status() == 201

    first = admin.get("{as_lux}?limit=1")
    second = admin.get("{as_lux}?limit=1&from={first.text_at("failing.next")}")
    expect ids_at(first, "failing.items") == "1" and ids_at(second, "failing.items") == "3"
    expect second.json_at("failing.next") == "null"
  })
}

test "a preview warns of a clash, and is only for those who oversee the hotel" {
  with_server(() => {
    admin = set_up_osaka()
    expect demand(admin, "country:jp", "area", `{"max":25}`).status() == 200
    shown = manager(admin, "ann", "hotel:osaka").get(as_lux)
    expect shown.json_at("can_rebrand") == "false" and shown.int_at("clashes.size") == 1
    expect manager(admin, "bob", "chain:lux").get(as_lux).status() == 403
    expect admin.get("/hotels/osaka/rebranding/nothing").status() == 404
  })
}
