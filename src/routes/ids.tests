import random
import server/scenarios { TestClient }
import ../scenes { put_room, set_up_rooms, with_server }

with scenarios

const room = `{"area":20,"bed":"king"}`

// Each thing whose id its sender chooses. They're listed at `path`, and put under it.
table Thing   | path: Str                    | body: Str {
  record      | "/hotels/paris/records/room" | `{"values":{"area":20,"bed":"king"}}`
  field       | "/standards/group/room"      | `{"kind":"text"}`
  hotel       | "/hotels"                    | `{"name":"A","chain":null,"country":"fr"}`
  chain       | "/chains"                    | `{"name":"A"}`
  country     | "/countries"                 | `{"name":"A"}`
  record_type | "/types"                     | `{"name":"A"}`
}

fn expect_malformed(admin: TestClient, thing: Thing, id: Str) {
  listed = admin.get(thing.path).body
  refused = admin.put("{thing.path}/{id.percent_encode()}", thing.body)
  expect refused.status() == 400
  expect refused.text_at("message").ends_with("must be 1 to 64 of a-z, 0-9, - and _")
  expect admin.get(thing.path).body == listed
}

test "a PUT whose own id is malformed is told what an id may contain, and saves nothing" {
  with_server(() => {
    admin = set_up_rooms()
    expect_malformed(admin, :record, "12A")
    expect_malformed(admin, :record, "a".repeat(65))
    expect_malformed(admin, :field, "bedType")
    expect_malformed(admin, :hotel, "Rome")
    expect_malformed(admin, :chain, "Lux2")
    expect_malformed(admin, :country, "FR")
    expect_malformed(admin, :record_type, "Spa")

    expect put_room(admin, "paris", "12a", room).status() == 201
    expect put_room(admin, "rome", "12a", room).status() == 404
    expect put_room(admin, "Paris", "12a", room).status() == 404
  })
}

// These include each neighbor of the characters that an id may have, but for the slash, which the
// library refuses in any path.
const allowed = "abmz059-_"
const stray = "AZ`\{:,.^ +%é🏨"

test "a PUT is saved if its own id is valid, and is otherwise told why not" (seed: u64) {
  with_server(() => {
    admin = set_up_rooms()
    var rng = random.new(seed)
    for thing in Thing.all {
      size = [3, 4, 63, 64, 65, 200][rng.below(6)]
      var letters = List.filled_by(size, _ => allowed.char_list()[rng.below(allowed.size)])
      has_stray = rng.chance(0.5)
      if has_stray {
        letters[rng.below(size)] = stray.char_list()[rng.below(stray.char_count())]
      }

      id = letters.map(letter => "{letter}").join("")
      if has_stray or size > 64 {
        expect_malformed(admin, thing, id)
      } else {
        expect admin.put("{thing.path}/{id}", thing.body).status() is 200 | 201
        expect admin.get(thing.path).contains("\"{id}\"")
      }
    }
  })
}
