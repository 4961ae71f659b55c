// The scene runs twice, with a record in Paris and without. Someone who doesn't oversee Paris then
// calls every route, and has to be sent the same bytes both times. Each word in the scene is tried
// in each input, so keep them few.
import server/scenarios { TestClient }
import server/two_worlds
import ./scenes { demand, id_of, log_in, manager, place_hotel, put_room, waive, with_server }

// Returns an administrator, and Bob, who holds every kind of post that doesn't oversee Paris. His
// own hotel has the same chain and country, and an id that begins the same way.
fn set_up() -> (TestClient, TestClient) {
  admin = log_in("root")
  for path in ["/types/room", "/chains/lux", "/chains/inn", "/countries/fr", "/countries/jp"] {
    expect admin.put(path, `{"name":"room"}`).status() == 201
  }

  for hotel in ["paris", "paris2"] {
    expect place_hotel(admin, hotel, "lux", "fr").status() == 201
  }

  bob = manager(admin, "bob", "hotel:paris2")
  bob_id = id_of(bob)
  for post in ["chain:inn", "country:jp"] {
    expect admin.put("/people/{bob_id}/posts/{post}", "").status() == 204
  }

  expect demand(bob, "chain:inn", "area", `{"kind":"integer"}`).status() == 200
  expect put_room(bob, "paris2", "1", `{"area":1}`).status() == 201
  same_password = `{"password":"a long secret","new_password":"a long secret"}`
  (admin, bob.with_login(bob.post("/password", same_password)))
}

test "an outsider can't tell what records a hotel has, or whether they'd fail" with scenarios {
  set_time_limit(15m)
  two_worlds.run(with_server, worlds => {
    (admin, bob) = set_up()
    saved = worlds.secretly(
      owner: admin,
      outsiders: [bob],
      () => put_room(admin, "paris", "1", `{"area":1}`),
    )
    expect saved.status() == 201

    // Bob removes the field that the record uses, and then sets and waives a rule that it breaks.
    expect bob.delete("/standards/chain:inn/room/area").status() == 204
    added = demand(bob, "chain:inn", "area", `{"kind":"integer","min":2}`)
    expect waive(bob, "paris", added.text_at("rules.1.id")).status() == 201

    // A full page's cursor could give away a row that follows.
    worlds.also_get([
      "/hotels/paris2/records/room?limit=1", "/hotels/paris2/rebranding/inn?limit=1",
    ])
  })
}
