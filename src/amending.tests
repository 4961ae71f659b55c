// What becomes of a rule's waivers when it's replaced.
import json
import server/scenarios { Reply, TestClient, kill, start, wait }
import ./scenes {
  demand, id_of, manager, place_hotel, put_room, rules_at, set_up_area, waive, waive_partly,
  with_lux_minimum, with_server,
}

with scenarios

// Sets Lux's rules on a field, and waives them all for one hotel.
fn demand_and_waive(client: TestClient, field: Str, demands: Str, hotel: Str) -> Reply {
  set = demand(client, "chain:lux", field, demands)
  for i in 0..set.int_at("rules.size") {
    if set.text_at("rules.{i}.restriction") == "kind" { continue }
    expect waive(client, hotel, set.text_at("rules.{i}.id")).status() == 201
  }

  set
}

// The list of waivers that has just this one.
fn only(hotel: Str, rule_id: Str) -> Text { `[{"hotel":"` + hotel + `","rule":"` + rule_id + `"}]` }

// The reason, granter and time of a hotel's one waiver.
fn grant_at(admin: TestClient, hotel: Str) -> List<Text> {
  listed = admin.get("/hotels/{hotel}/waivers")
  expect listed.int_at("items.size") == 1
  ["reason", "granted_by", "granted_at"].map(member => listed.text_at("items.0.{member}"))
}

test "a lower minimum keeps the old one's waivers, as they were granted" {
  with_server(() => {
    admin = set_up_area()
    first = demand_and_waive(manager(admin, "ann", "chain:lux"), "area", `{"min":30}`, "paris")
    expect put_room(admin, "paris", "1", `{"area":22}`).status() == 201
    granted = grant_at(admin, "paris")
    wait(1m)

    loosened = demand(admin, "chain:lux", "area", `{"min":28}`)
    expect put_room(admin, "paris", "1", `{"area":22}`).status() == 200
    expect put_room(admin, "nice", "1", `{"area":22}`).text_at("error") == "breaks_rules"
    new_id = loosened.text_at("rules.0.id")
    expect loosened.status() == 200 and new_id != first.text_at("rules.0.id")
    expect loosened.json_at("carried_waivers") == only("paris", new_id)
    expect loosened.json_at("ended_waivers") == "[]" and first.json_at("carried_waivers") == "[]"
    expect grant_at(admin, "paris") == granted

    kill()
    start([])
    expect grant_at(admin, "paris") == granted
    expect admin.get("/hotels/paris/waivers").text_at("items.0.rule.id") == new_id
  })
}

test "one change can carry a minimum's waiver and end a maximum's" {
  with_server(() => {
    admin = set_up_area()
    first = demand_and_waive(admin, "area", `{"min":30,"max":60}`, "paris")
    second = demand(admin, "chain:lux", "area", `{"min":28,"max":50}`)
    expect second.json_at("carried_waivers") == only("paris", second.text_at("rules.0.id"))
    expect second.json_at("ended_waivers") == only("paris", first.text_at("rules.1.id"))
    expect put_room(admin, "paris", "1", `{"area":22}`).status() == 201
    expect put_room(admin, "paris", "2", `{"area":55}`).status() == 422
    expect put_room(admin, "paris", "3", `{"area":9}`).status() == 422
  })
}

test "a list's waivers pass only to a list with all its values, and a fixed value's to nothing" {
  with_server(() => {
    admin = set_up_area()
    _ = demand_and_waive(admin, "bed", `{"kind":"text","choices":["king","twin"]}`, "paris")
    longer = demand(admin, "chain:lux", "bed", `{"kind":"text","choices":["twin","king","queen"]}`)
    waiver = only("paris", longer.text_at("rules.1.id"))
    expect longer.json_at("carried_waivers") == waiver

    no_twin = `{"kind":"text","choices":["king","queen","sofa","bunk"]}`
    other = demand(admin, "chain:lux", "bed", no_twin)
    expect other.json_at("ended_waivers") == waiver and other.json_at("carried_waivers") == "[]"

    fixed = demand_and_waive(admin, "bed", `{"kind":"text","fixed":"king"}`, "paris")
    listed = demand(admin, "chain:lux", "bed", `{"kind":"text","choices":["king","twin"]}`)
    expect listed.json_at("ended_waivers") == only("paris", fixed.text_at("rules.1.id"))
    expect admin.get("/hotels/paris/waivers").int_at("items.size") == 0
  })
}

test "a waiver that was granted ahead of a rebranding is carried too" {
  with_server(() => {
    admin = set_up_area()
    expect demand(admin, "country:jp", "area", `{"min":70}`).status() == 200
    _ = demand_and_waive(admin, "area", `{"max":50}`, "osaka")
    loosened = demand(admin, "chain:lux", "area", `{"max":60}`)
    expect place_hotel(admin, "osaka", "lux", "jp").status() == 200
    expect loosened.json_at("carried_waivers") == only("osaka", loosened.text_at("rules.0.id"))
  })
}

test "a waiver that's sent with a looser rule replaces the carried one, which is still listed" {
  with_server(() => {
    admin = set_up_area()
    _ = demand_and_waive(manager(admin, "ann", "chain:lux"), "area", `{"min":30}`, "paris")
    sent = `{"min":28,"waivers":[{"hotel":"paris","restriction":"min","reason":"New"},`
      + `{"hotel":"nice","restriction":"min","reason":"New"}]}`
    loosened = demand(admin, "chain:lux", "area", sent)
    expect loosened.json_at("carried_waivers") == only("paris", loosened.text_at("rules.0.id"))
    expect loosened.json_at("ended_waivers") == "[]"
    expect grant_at(admin, "paris")[..2] == [Text("New"), id_of(admin)]
  })
}

test "a rule whose waivers 2,000 hotels need can be loosened, but not past the group's" {
  set_time_limit(5m)
  with_server(() => {
    admin = set_up_area()
    large = demand(admin, "chain:lux", "area", `{"min":30}`).text_at("rules.0.id")
    for i in 0..2_000 {
      expect place_hotel(admin, "{i}", "lux", "jp").status() == 201
      expect waive(admin, "{i}", large).status() == 201
    }

    expect demand(admin, "country:jp", "area", `{"max":25}`).status() == 200
    loosened = demand(admin, "chain:lux", "area", `{"min":28}`)
    expect loosened.status() == 200 and loosened.int_at("carried_waivers.size") == 2_000

    waivers = List.filled_by(2_000, i => admin.get("/hotels/{i}/waivers").body)
    refused = demand(admin, "chain:lux", "area", `{"min":8}`)
    expect refused.status() == 422 and refused.text_at("error") == "widens"
    for i, listed in waivers { expect admin.get("/hotels/{i}/waivers").body == listed }
  })
}

test "a waived rule that the group has since contradicted can be loosened, but not tightened" {
  with_server(() => {
    admin = set_up_area()
    for hotel in ["paris", "nice"] { _ = demand_and_waive(admin, "area", `{"min":30}`, hotel) }
    small = `{"kind":"decimal","required":true,"min":10,"max":25}`
    expect demand(admin, "group", "area", small).status() == 200
    expect demand(admin, "chain:lux", "area", `{"min":28}`).status() == 200

    refused = demand(admin, "chain:lux", "area", `{"min":27,"max":24}`)
    expect refused.status() == 409 and refused.json_at("clashes.0.hotels") == "[]"
    expect place_hotel(admin, "osaka", "lux", "jp").status() == 409
  })
}

test "a source that the group has contradicted may loosen a rule, but not just drop or resend one" {
  with_lux_minimum(group => {
    admin = group.admin
    expect admin.put("/chains/new", `{"name":"No hotels yet"}`).status() == 201
    expect demand(admin, "chain:new", "area", `{"min":20,"max":30}`).status() == 200
    raised = `{"kind":"decimal","required":true,"min":40}`
    expect demand(admin, "group", "area", raised).status() == 200
    for demands in [`{"max":30}`, `{"min":20,"max":30}`] {
      refused = demand(admin, "chain:new", "area", demands)
      expect refused.status() == 409 and refused.text_at("error") == "clash"
      expect refused.int_at("clashes.size") == 1 and refused.json_at("clashes.0.hotels") == "[]"
    }

    expect demand(admin, "chain:new", "area", `{"max":31}`).status() == 200
    expect admin.delete("/standards/chain:new/room/area").status() == 204
  })
}

test "a withdrawn rule's waivers don't come back when it's set again" {
  with_lux_minimum(group => {
    expect waive(group.lux, "paris", group.large).status() == 201
    expect put_room(group.admin, "paris", "101", `{"area":22}`).status() == 201
    expect group.lux.delete("/standards/chain:lux/room/area").status() == 204
    expect group.lux.get("/hotels/paris/waivers").json_at("items") == "[]"

    again = demand(group.lux, "chain:lux", "area", `{"min":30}`)
    expect again.text_at("rules.0.id") != group.large
    expect again.json_at("carried_waivers") == "[]" and again.json_at("ended_waivers") == "[]"
    expect group.lux.get("/hotels/paris/failing-records").text_at("items.0.id") == "101"
    expect waive(group.lux, "paris", group.large).status() == 404
  })
}

test "a listed value that no longer suits the field's kind may stay only with the source's own kind" {
  with_lux_minimum(group => {
    admin = group.admin
    for (source, demands) in [
      ("group", `{"kind":"decimal"}`),
      ("chain:lux", `{"choices":[1,2.5]}`),
      ("country:fr", `{"kind":"decimal","choices":[1,2.5]}`),
      ("group", `{"kind":"integer"}`),
    ] {
      expect demand(admin, source, "baths", demands).status() == 200
    }

    refused = demand(admin, "chain:lux", "baths", `{"choices":[1,2.5,3]}`)
    expect refused.status() == 422 and refused.text_at("error") == "wrong_kind"
    with_kind = `{"kind":"decimal","choices":[1,2.5,3]}`
    expect_widens(demand(admin, "chain:lux", "baths", with_kind))
    expect demand(admin, "country:fr", "baths", with_kind).status() == 200
    expect admin.get("/hotels/paris/standards/room").json_at("fields.baths.choices") == "[1]"
  })
}

fn beds(names: [Str]) -> Text { json.object().put("choices", names).finish() }

fn beds_at(admin: TestClient, hotel: Str) -> List<Text> {
  standard = json.parse(admin.get("/hotels/{hotel}/standards/room").body)
  standard.at("fields").at("bed").at("choices").list(choice => choice.text())
}

test "a list can be added to, and keep its waivers, after the group has dropped one of its values" {
  with_server(() => {
    admin = set_up_area()
    groups = `{"kind":"text","choices":["king","twin","futon","bunk"]}`
    expect demand(admin, "group", "bed", groups).status() == 200
    listed = demand(admin, "chain:lux", "bed", beds(["king", "futon"])).text_at("rules.0.id")
    expect waive_partly(admin, "paris", listed, `"allow":["bunk"]`).status() == 201
    expect put_room(admin, "paris", "1", `{"area":31,"bed":"bunk"}`).status() == 201
    expect demand(admin, "group", "bed", groups.replace(`"futon",`, "")).status() == 200

    added = demand(admin, "chain:lux", "bed", beds(["king", "futon", "twin"]))
    expect added.status() == 200 and added.json_at("ended_waivers") == "[]"
    carried = only("paris", added.text_at("rules.0.id"))
    expect added.json_at("carried_waivers") == carried
    expect admin.get("/hotels/paris/failing-records").int_at("items.size") == 0
    expect beds_at(admin, "paris") == ["king", "twin", "bunk"]
    expect beds_at(admin, "nice") == ["king", "twin"]
    futon = put_room(admin, "nice", "1", `{"area":31,"bed":"futon"}`)
    expect futon.status() == 422 and futon.text_at("error") == "breaks_rules"

    // Only a value that's in the source's own list right now is let be.
    expect_widens(demand(admin, "chain:lux", "bed", beds(["king", "futon", "twin", "sofa"])))
    expect_widens(demand(admin, "chain:lux", "bed", `{"fixed":"futon"}`))
    expect_widens(demand(admin, "country:fr", "bed", beds(["king", "futon"])))
    shortened = demand(admin, "chain:lux", "bed", beds(["king", "twin"]))
    expect shortened.status() == 200 and shortened.json_at("ended_waivers") == carried
    expect_widens(demand(admin, "chain:lux", "bed", beds(["king", "twin", "futon"])))
  })
}

fn expect_widens(reply: Reply) {
  expect reply.status() == 422 and reply.text_at("error") == "widens"
}
