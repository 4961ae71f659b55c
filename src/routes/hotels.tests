import server/scenarios
import ../scenes { manager, put_room, set_up_group, set_up_rooms, with_server }

test "a hotel needs a known country, and a known chain or none" with scenarios {
  with_server(() => {
    admin = set_up_group()
    expect admin.put("/hotels/a", `{"name":"A","chain":"fr","country":"fr"}`).status() == 422
    expect admin.put("/hotels/a", `{"name":"A","chain":"lux","country":"xx"}`).status() == 422
    expect admin.put("/hotels/a", `{"name":"A","country":"fr"}`).status() == 400
    expect admin.put("/hotels/a", `{"name":"A","chain":null,"country":"fr"}`).status() == 201
    expect admin.get("/hotels/a").body == `{"id":"a","name":"A","chain":null,"country":"fr"}`

    next = admin.get("/hotels?limit=3").text_at("next")
    expect admin.get("/hotels?from={next}").text_at("items.0.id") == "paris"
  })
}

test "a removed hotel's manager doesn't manage a new one with the same id" with scenarios {
  with_server(() => {
    admin = set_up_group()
    ann = manager(admin, "ann", "hotel:paris")
    expect ann.delete("/hotels/paris").status() == 403
    expect admin.delete("/hotels/paris").status() == 204
    expect admin.put("/hotels/paris", `{"name":"A","chain":null,"country":"fr"}`).status() == 201
    expect ann.get("/me").json_at("posts") == "[]"
  })
}

test "a removed hotel's manager isn't sent its record again by repeating a write" with scenarios {
  with_server(() => {
    admin = set_up_rooms()
    ann = manager(admin, "ann", "hotel:paris").with_header("idempotency-key", "first")
    room = `{"area":20,"bed":"king"}`
    expect put_room(ann, "paris", "1", room).status() == 201
    expect admin.delete("/hotels/paris").status() == 204

    repeated = put_room(ann, "paris", "1", room)
    expect repeated.status() == 409 and repeated.text_at("error") == "already_done"
  })
}
