import server/scenarios
import ../scenes {
  demand, manager, place_hotel, put_room, rule_id, set_up_group, set_up_rooms, waive, waive_partly,
  with_lux_minimum, with_server,
}

test "a hotel needs a known country, and a known chain or none" with scenarios {
  with_server(() => {
    admin = set_up_group()
    expect admin.put("/hotels/a", `{"name":"A","chain":"fr","country":"fr"}`).status() == 422
    expect admin.put("/hotels/a", `{"name":"A","chain":"lux","country":"xx"}`).status() == 422
    expect admin.put("/hotels/a", `{"name":"A","country":"fr"}`).status() == 400
    added = admin.put("/hotels/a", `{"name":"A","chain":null,"country":"fr"}`)
    expect added.status() == 201
    expect added.body == `{"id":"a","name":"A","chain":null,"country":"fr","ended_waivers":[]}`
    expect admin.get("/hotels/a").body == `{"id":"a","name":"A","chain":null,"country":"fr"}`

    next = admin.get("/hotels?limit=3").text_at("next")
    expect admin.get("/hotels?from={next}").text_at("items.0.id") == "paris"
  })
}

test "a removed hotel's manager doesn't manage a new one with the same id" with scenarios {
  with_server(() => {
    admin = set_up_group()
    ann = manager(admin, "ann", "hotel:paris")
    expect ann.delete("/hotels/paris").status() == 403
    expect admin.delete("/hotels/paris").status() == 204
    expect admin.put("/hotels/paris", `{"name":"A","chain":null,"country":"fr"}`).status() == 201
    expect ann.get("/me").json_at("posts") == "[]"
  })
}

test "a removed hotel's manager isn't sent its record again by repeating a write" with scenarios {
  with_server(() => {
    admin = set_up_rooms()
    ann = manager(admin, "ann", "hotel:paris").with_header("idempotency-key", "first")
    room = `{"area":20,"bed":"king"}`
    expect put_room(ann, "paris", "1", room).status() == 201
    expect admin.delete("/hotels/paris").status() == 204

    repeated = put_room(ann, "paris", "1", room)
    expect repeated.status() == 409 and repeated.text_at("error") == "already_done"
  })
}

fn osakas(rule_ids: [Text]) -> Text {
  "[" + rule_ids.map(id => `{"hotel":"osaka","rule":"` + id + `"}`).join(",") + "]"
}

test "a preview and a move list the waivers that the move ends" with scenarios {
  with_server(() => {
    admin = set_up_rooms()
    groups = rule_id(admin, "group", "area", "min")
    luxs = demand(admin, "chain:lux", "area", `{"min":30}`).text_at("rules.0.id")
    japans = demand(admin, "country:jp", "area", `{"max":25}`).text_at("rules.0.id")
    expect waive_partly(admin, "osaka", luxs, `"allow":22`).status() == 201
    expect place_hotel(admin, "osaka", "lux", "jp").json_at("ended_waivers") == "[]"
    for id in [groups, japans] { expect waive(admin, "osaka", id).status() == 201 }

    expect admin.get("/hotels/osaka/rebranding/inn").json_at("ended_waivers") == osakas([luxs])
    expect admin.get("/hotels/osaka/rebranding/lux").json_at("ended_waivers") == "[]"
    renamed = admin.put("/hotels/osaka", `{"name":"Umeda","chain":"lux","country":"jp"}`)
    expect renamed.json_at("ended_waivers") == "[]"
    expect admin.get("/hotels/osaka/waivers").int_at("items.size") == 3

    moved = place_hotel(admin, "osaka", "inn", "fr")
    expect moved.status() == 200 and moved.json_at("ended_waivers") == osakas([luxs, japans])
    left = admin.get("/hotels/osaka/waivers")
    expect left.int_at("items.size") == 1 and left.text_at("items.0.rule.id") == groups
  })
}

test "a move that's refused ends no waiver, and unbranding ends just the chain's" with scenarios {
  with_lux_minimum(group => {
    admin = group.admin
    expect demand(admin, "country:jp", "area", `{"max":25}`).status() == 200
    inns = demand(admin, "chain:inn", "area", `{"min":15}`).text_at("rules.0.id")
    expect waive(admin, "osaka", inns).status() == 201

    preview = admin.get("/hotels/osaka/rebranding/lux")
    expect preview.json_at("can_rebrand") == "false"
    expect preview.json_at("ended_waivers") == osakas([inns])
    refused = place_hotel(admin, "osaka", "lux", "jp")
    expect refused.status() == 409 and refused.text_at("error") == "clash"
    expect admin.get("/hotels/osaka/waivers").text_at("items.0.rule.id") == inns

    expect waive(group.lux, "osaka", group.large).status() == 201
    unbranded = admin.put("/hotels/osaka", `{"name":"Osaka","chain":null,"country":"jp"}`)
    expect unbranded.status() == 200 and unbranded.json_at("ended_waivers") == osakas([inns])
    left = admin.get("/hotels/osaka/waivers")
    expect left.int_at("items.size") == 1 and left.text_at("items.0.rule.id") == group.large
  })
}
