import server/scenarios
import ../scenes { demand, rule_at, rules_at, set_up_rooms, waive, with_server }

with scenarios

test "a hotel gets its own chain's and country's rules on top of the group's" {
  with_server(() => {
    admin = set_up_rooms()
    expect demand(admin, "chain:lux", "bed", `{"choices":["queen","king"]}`).status() == 200
    expect demand(admin, "country:fr", "bed", `{"choices":["twin","queen"]}`).status() == 200
    expect demand(admin, "chain:lux", "area", `{"kind":"integer"}`).status() == 200
    expect demand(admin, "chain:lux", "safe", `{"kind":"boolean","fixed":true}`).status() == 200

    paris = admin.get("/hotels/paris/standards/room")
    expect paris.json_at("fields.bed.choices") == `["queen"]`
    expect paris.text_at("fields.area.kind") == "integer"
    expect paris.json_at("fields.safe.choices") == "[true]"
    expect paris.json_at("fields.safe.required") == "false"
    expect rules_at(paris, "fields.safe.rules") == `chain:lux kind "boolean", chain:lux fixed true`

    osaka = admin.get("/hotels/osaka/standards/room")
    expect osaka.json_at("fields.bed.choices") == `["king","queen","twin"]`
    expect not osaka.body.contains("safe")
    expect admin.get("/hotels/osaka/standards/spa").status() == 404
  })
}

test "with a chain's minimum waived, the next tightest applies, and only at that hotel" {
  with_server(() => {
    admin = set_up_rooms()
    large = demand(admin, "chain:lux", "area", `{"min":30,"max":90}`).text_at("rules.0.id")
    expect demand(admin, "country:fr", "area", `{"min":12.5}`).status() == 200
    expect waive(admin, "paris", large).status() == 201

    paris = admin.get("/hotels/paris/standards/room")
    expect paris.json_at("fields.area.min") == "12.5" and paris.json_at("fields.area.max") == "90"
    expect rule_at(paris, "fields.area.waivers.0.rule") == "chain:lux min 30"
    expect paris.text_at("fields.area.waivers.0.reason") == "A listed building"
    expect admin.get("/hotels/nice/standards/room").json_at("fields.area.min") == "30"
  })
}

test "an optional field with no possible value says so" {
  with_server(() => {
    admin = set_up_rooms()
    expect demand(admin, "chain:lux", "safe", `{"kind":"boolean"}`).status() == 200
    expect demand(admin, "country:fr", "safe", `{"kind":"text"}`).status() == 200
    safe = admin.get("/hotels/paris/standards/room").json_at("fields.safe")
    expect safe.starts_with(`{"required":false,"has_possible_value":false,`)
  })
}
