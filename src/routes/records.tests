import tasks
import server/scenarios
import ../scenes {
  demand, manager, place_hotel, put_room, rules_at, set_up_group, set_up_rooms, waive,
  with_lux_minimum, with_server,
}

with scenarios

const small_room = `{"area":20.5,"bed":"twin"}`

test "a record is refused with every rule that it breaks" {
  with_server(() => {
    admin = set_up_rooms()
    expect demand(admin, "chain:lux", "area", `{"min":30}`).status() == 200
    refused = put_room(admin, "paris", "1", `{"area":9}`)
    expect refused.status() == 422
    expect rules_at(refused, "rules") == "group min 10, group required true, chain:lux min 30"
    expect admin.get("/hotels/paris/records/room/1").status() == 404
  })
}

test "a waiver excuses one hotel's records from one rule" {
  with_server(() => {
    admin = set_up_rooms()
    large = demand(admin, "chain:lux", "area", `{"min":30}`).text_at("rules.0.id")
    expect waive(admin, "paris", large).status() == 201
    expect put_room(admin, "paris", "1", small_room).status() == 201
    expect put_room(admin, "nice", "1", small_room).status() == 422
    expect put_room(admin, "paris", "1", `{"area":9,"bed":"twin"}`).status() == 422
    expect admin.get("/hotels/paris/records/room/1").json_at("values") == small_room
  })
}

test "a record may have any field that some source defines" {
  with_server(() => {
    admin = set_up_rooms()
    room = `{"area":20,"bed":"twin","safe":true}`
    expect put_room(admin, "osaka", "1", room).json_at("fields") == `["safe"]`
    expect demand(admin, "chain:lux", "safe", `{"kind":"boolean"}`).status() == 200
    expect put_room(admin, "osaka", "1", room).status() == 201
  })
}

test "a record keeps a withdrawn field, but can't be saved with it again" {
  with_lux_minimum(group => {
    admin = group.admin
    expect demand(group.lux, "chain:lux", "note", `{"kind":"text"}`).status() == 200
    expect put_room(admin, "paris", "101", `{"area":31,"note":"Quiet"}`).status() == 201
    expect group.lux.delete("/standards/chain:lux/room/note").status() == 204
    expect admin.get("/hotels/paris/records/room/101").text_at("values.note") == "Quiet"
    expect admin.get("/hotels/paris/failing-records").json_at("items") == "[]"

    refused = put_room(admin, "paris", "101", `{"area":32,"note":"Quiet"}`)
    expect refused.status() == 422 and refused.text_at("error") == "unknown_fields"
    expect refused.json_at("fields") == `["note"]`
    expect put_room(admin, "paris", "101", `{"area":32}`).status() == 200
  })
}

test "a hotel's manager keeps its records, and its own chain and country may read them" {
  (post, may_read, may_write) = each(
    ("hotel:paris", true, true),
    ("chain:lux", true, false),
    ("country:fr", true, false),
    ("hotel:nice", false, false),
    ("chain:inn", false, false),
    ("country:jp", false, false),
  )
  with_server(() => {
    admin = set_up_rooms()
    ann = manager(admin, "ann", post)
    rooms = "/hotels/paris/records/room"
    expect put_room(admin, "paris", "1", small_room).status() == 201
    expect ann.get(rooms).status() == if may_read { 200 } else { 403 }
    expect ann.get("{rooms}/1").status() == if may_read { 200 } else { 403 }
    expect put_room(ann, "paris", "1", small_room).status() == if may_write { 200 } else { 403 }
    expect ann.delete("{rooms}/1").status() == if may_write { 204 } else { 403 }
  })
}

test "a chain loses sight of a hotel that leaves it, and a removed hotel's records are gone" {
  with_server(() => {
    admin = set_up_rooms()
    lux = manager(admin, "ann", "chain:lux")
    expect put_room(admin, "paris", "1", small_room).status() == 201
    expect place_hotel(admin, "paris", "inn", "fr").status() == 200
    expect lux.get("/hotels/paris/records/room").status() == 403

    expect admin.delete("/hotels/paris").status() == 204
    expect place_hotel(admin, "paris", "lux", "fr").status() == 201
    expect lux.get("/hotels/paris/records/room").int_at("items.size") == 0
  })
}

fn note_of(letters: Int) -> Text { json.object().put("note", "a".repeat(letters)).finish() }

test "a hotel's records can take 50,000,000 bytes, and no more" {
  set_time_limit(5m)
  with_server(() => {
    admin = set_up_group()
    expect demand(admin, "group", "note", `{"kind":"text"}`).status() == 200
    long = note_of(49_974)
    for i in 0..1_000 { expect put_room(admin, "paris", "{i}", long).status() == 201 }

    refused = put_room(admin, "paris", "extra", note_of(1))
    expect refused.status() == 409
    expect refused.text_at("message") == "A hotel's records can take 50,000,000 bytes."
    expect put_room(admin, "paris", "0", note_of(49_975)).status() == 409
    expect admin.get("/hotels/paris/records/room/0").json_at("values") == long
    expect put_room(admin, "paris", "0", long).status() == 200
    expect put_room(admin, "nice", "0", long).status() == 201

    expect admin.delete("/hotels/paris/records/room/0").status() == 204
    expect put_room(admin, "paris", "extra", note_of(1)).status() == 201

    // There's room for just one of these.
    replies = tasks.map_index(3, i => put_room(admin, "paris", "new{i}", note_of(30_000)))
    expect replies.map(reply => reply.status()).sorted() == [201, 409, 409]
  })
}
