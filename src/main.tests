// Tests that find every route by themselves.
import json
import server/access_test { Customer }
import server/request_search
import server/scenarios
import ./scenes {
  demand, id_of, log_in, manager, place_hotel, put_room, rule_id, set_up_rooms, waive, with_server,
}

fn with_group(scene: fn()) {
  with_server(() => {
    expect demand(set_up_rooms(), "group", "view", `{"kind":"text"}`).status() == 200
    scene()
  })
}

// A customer here is a hotel, since hotels are what the service keeps apart.
fn set_up_hotel(name: Str) -> Customer {
  admin = log_in("root")
  expect place_hotel(admin, name, "lux", "fr").status() == 201
  (own, spare) = (manager(admin, name, "hotel:{name}"), manager(admin, "{name}2", "hotel:{name}"))
  expect waive(admin, name, rule_id(admin, "group", "area", "min")).status() == 201
  room = json.object().put("area", 20).put("bed", "twin").put("view", "{name}'s garden")
  expect put_room(own, name, "{name}-1", room.finish()).status() == 201
  dismissal = admin.new_request("DELETE", "/people/{id_of(spare)}/posts/hotel:{name}", "")
  Customer {
    people: [own],
    leavers: [(spare, dismissal)],
    staff: [admin],
    staff_only: [
      "PUT /chains/:id",
      "PUT /countries/:id",
      "PUT /types/:id",
      "PUT DELETE /hotels/:hotel_id",
      "PUT DELETE /hotels/:hotel_id/waivers/:rule_id",
      "/people/*",
      "PUT DELETE /standards/*",
    ],
  }
}

test "each route keeps hotels apart" with scenarios {
  set_time_limit(5m)
  access_test.run(with_group, set_up_hotel, [
    :shared("GET /chains"),
    :shared("GET /countries"),
    :shared("GET /types"),
    :shared("GET /standards/:source/:record_type"),
    :shared("GET /hotels"),
    :shared("GET /hotels/:hotel_id"),
    :shared("GET /hotels/:hotel_id/standards/:record_type"),
    :shared("GET /hotels/:hotel_id/waivers"),
  ])
}

test "no sequence of requests breaks a rule" (seed: request_search.Seed) with scenarios {
  request_search.run(with_group, seed, set_up_hotel)
}
