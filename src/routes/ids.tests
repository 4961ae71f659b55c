import server/scenarios { TestClient }
import ../scenes { put_room, set_up_rooms, with_server }

with scenarios

const room = `{"area":20,"bed":"king"}`

// Each thing whose id its sender chooses. They're listed at `path`, and put under it.
table Thing   | path: Str                    | body: Str {
  record      | "/hotels/paris/records/room" | `{"values":{"area":20,"bed":"king"}}`
  field       | "/standards/group/room"      | `{"kind":"text"}`
  hotel       | "/hotels"                    | `{"name":"A","chain":null,"country":"fr"}`
  chain       | "/chains"                    | `{"name":"A"}`
  country     | "/countries"                 | `{"name":"A"}`
  record_type | "/types"                     | `{"name":"A"}`
}

fn expect_malformed(admin: TestClient, thing: Thing, id: Str) {
  listed = admin.get(thing.path).body
  refused = admin.put("{thing.path}/{id.percent_encode()}", thing.body)
  expect refused.status() == 400
  expect refused.text_at("message").ends_with("must be 1 to 64 of a-z, 0-9, - and _")
  expect admin.get(thing.path).body == listed
}

test "a PUT whose own id is malformed is told what an id may contain, and saves nothing" {
  with_server(() => {
    admin = set_up_rooms()
    expect_malformed(admin, :record, "12A")
    expect_malformed(admin, :record, "a".repeat(65))
    expect_malformed(admin, :field, "bedType")
    expect_malformed(admin, :hotel, "Rome")
    expect_malformed(admin, :chain, "Lux2")
    expect_malformed(admin, :country, "FR")
    expect_malformed(admin, :record_type, "Spa")

    expect put_room(admin, "paris", "12a", room).status() == 201
    expect put_room(admin, "rome", "12a", room).status() == 404
    expect put_room(admin, "Paris", "12a", room).status() == 404
  })
}
