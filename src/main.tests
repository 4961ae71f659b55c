// Tests that cover the server as a whole.
import json
import tasks
import server/access_test { Customer }
import server/request_search
import server/scenarios
import ./scenes {
  demand, id_of, log_in, manager, place_hotel, put_room, rule_id, set_up_rooms, sign_up, waive,
  waive_partly, with_server,
}

fn with_room_rules(scene: fn()) {
  with_server(() => {
    admin = set_up_rooms()
    expect demand(admin, "chain:inn", "bed", `{"choices":["king"]}`).status() == 200
    expect demand(admin, "group", "view", `{"kind":"text"}`).status() == 200
    scene()
  })
}

const waived_range = `{"required":true,"min":12,"max":90,"choices":[20,30],"fixed":20,`
  + `"waivers":[{"hotel":"osaka","restriction":"min","reason":"Old","allow":11,"records":["1"]},`
  + `{"hotel":"osaka","restriction":"fixed","reason":"Old","allow":[30]}]}`

const new_password = `{"password":"a long secret","new_password":"another secret"}`

// A customer here is a hotel, since hotels are what the service keeps apart.
fn set_up_hotel(name: Str) -> Customer {
  admin = log_in("root")
  expect place_hotel(admin, name, "lux", "fr").status() == 201
  (own, spare) = (manager(admin, name, "hotel:{name}"), manager(admin, "{name}2", "hotel:{name}"))
  expect waive(admin, name, rule_id(admin, "group", "area", "min")).status() == 201
  for (field, restriction, scope) in [
    ("bed", "choices", `"allow":["sofa","bunk"],"records":["1","2"]`),
    ("area", "max", `"allow":300`),
  ] {
    expect waive_partly(admin, name, rule_id(admin, "group", field, restriction), scope).status()
      == 201
  }

  room = json.object().put("area", 20).put("bed", "twin").put("view", "{name}'s garden")
  expect put_room(own, name, "{name}-1", room.finish()).status() == 201
  expect put_room(own, name, "{name}-2", `{"area":20,"bed":"king"}`).status() == 201
  expect own.delete("/hotels/{name}/records/room/{name}-2").status() == 204

  // The room now fails a rule, so that the reports have something to show.
  expect place_hotel(admin, name, "inn", "fr").status() == 200
  expect own.get("/hotels/{name}/rebranding/inn").int_at("failing.items.size") == 1

  // The tests copy these, since they can't make up ones that work.
  expect demand(admin, "chain:inn", "safe", `{"kind":"boolean","choices":[true],"fixed":true}`)
      .status()
    == 200
  expect put_room(own, name, "{name}-3", `{"area":20,"bed":"king","safe":true}`).status() == 201
  expect demand(admin, "chain:inn", "area", waived_range).status() == 200
  for demands in [
    `{"kind":"decimal","required":false,"choices":[0.5],"fixed":0.5}`,
    `{"kind":"text","choices":["tea"],"fixed":"tea"}`,
  ] {
    expect demand(admin, "chain:inn", "gift", demands).status() == 200
  }

  expect admin.delete("/standards/chain:inn/room/gift").status() == 204
  expect sign_up("{name}3").post("/password", new_password).status() == 200

  dismissal = admin.new_request("DELETE", "/people/{id_of(spare)}/posts/hotel:{name}", "")
  Customer {
    people: [own],
    leavers: [(spare, dismissal)],
    staff: [admin],
    staff_only: [
      "PUT /chains/:id",
      "PUT /countries/:id",
      "PUT /types/:id",
      "PUT DELETE /hotels/:hotel_id",
      "PUT DELETE /hotels/:hotel_id/waivers/:rule_id",
      "/people/*",
      "PUT DELETE /standards/*",
    ],
  }
}

test "each route keeps hotels apart" with scenarios {
  set_time_limit(5m)
  access_test.run(with_room_rules, set_up_hotel, [
    :shared("GET /chains"),
    :shared("GET /countries"),
    :shared("GET /types"),
    :shared("GET /standards/:source/:record_type"),
    :shared("GET /hotels"),
    :shared("GET /hotels/:hotel_id"),
    :shared("GET /hotels/:hotel_id/standards/:record_type"),
    :shared("GET /hotels/:hotel_id/waivers"),
  ])
}

test "no sequence of requests breaks a rule" (seed: request_search.Seed) with scenarios {
  request_search.run(with_room_rules, seed, set_up_hotel)
}

test "whatever fails, a rule and its waivers are saved together, and are kept once acknowledged"
    with scenarios {
  set_time_limit(5m)
  with_server(() => {
    admin = set_up_rooms()
    expect demand(admin, "country:jp", "area", `{"max":25}`).status() == 200
    large = `{"min":30,"waivers":[{"hotel":"osaka","restriction":"min","reason":"Old"}]}`
    replies = simulate(() => tasks.map_index(2, i => match i {
      0 => demand(admin, "chain:inn", "area", large)
      else => put_room(admin, "osaka", "1", `{"area":20,"bed":"king"}`)
    }))

    saved = admin.get("/standards/chain:inn/room").int_at("items.size")
    expect admin.get("/hotels/osaka/waivers").int_at("items.size") == saved
    if replies[0].end is :status(200) { expect saved == 1 }
    if replies[1].end is :status(201) {
      expect admin.get("/hotels/osaka/records/room/1").status() == 200
    }

    // A client that got no reply tries again.
    expect demand(admin, "chain:inn", "area", large).int_at("rules.size") == 1
    expect admin.get("/hotels/osaka/waivers").int_at("items.size") == 1
  })
}
