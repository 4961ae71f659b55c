import server/scenarios
import ../scenes { demand, manager, rules_at, set_up_group, set_up_rooms, with_server }

with scenarios

test "a manager changes only their own office's rules" {
  with_server(() => {
    admin = set_up_rooms()
    (lux, paris) = (manager(admin, "ann", "chain:lux"), manager(admin, "bob", "hotel:paris"))
    expect demand(lux, "chain:lux", "area", `{"min":30}`).status() == 200
    expect demand(paris, "chain:lux", "area", `{"min":20}`).status() == 403
    for source in ["group", "chain:inn", "country:fr"] {
      expect demand(lux, source, "area", `{"kind":"decimal"}`).status() == 403
      expect lux.delete("/standards/{source}/room/area").status() == 403
    }

    expect demand(admin, "chain:nowhere", "area", `{"min":30}`).status() == 404
    expect rules_at(paris.get("/standards/chain:lux/room"), "items") == "chain:lux min 30"
  })
}

test "an attempt to widen is refused, and the group's rule is named" {
  with_server(() => {
    admin = set_up_rooms()
    beds = `group choices ["king","queen","twin"]`
    for (field, demands, named) in [
      ("area", `{"min":9.5}`, "group min 10"),
      ("area", `{"min":30,"max":201}`, "group max 200"),
      ("area", `{"fixed":5}`, "group min 10"),
      ("area", `{"required":false}`, "group required true"),
      ("area", `{"kind":"text"}`, `group kind "decimal"`),
      ("bed", `{"choices":["king","futon"]}`, beds),
      ("bed", `{"fixed":"futon"}`, beds),
    ] {
      refused = demand(admin, "country:jp", field, demands)
      expect refused.status() == 422 and rules_at(refused, "rules") == named
    }

    expect admin.get("/standards/country:jp/room").int_at("items.size") == 0
  })
}

test "a new field needs a kind, which its rules have to suit" {
  with_server(() => {
    admin = set_up_group()
    for (demands, code) in [
      (`{"required":true}`, "kind_needed"),
      (`{"kind":"text","min":1}`, "wrong_kind"),
      (`{"kind":"integer","choices":[1,1.5]}`, "wrong_kind"),
      (`{"kind":"boolean","fixed":"yes"}`, "wrong_kind"),
    ] {
      expect demand(admin, "chain:lux", "safe", demands).text_at("error") == code
    }

    expect demand(admin, "chain:lux", "safe", `{"kind":"boolean","fixd":true}`).status() == 400
    expect demand(admin, "chain:lux", "safe", `{"kind":"boolean","fixed":true}`).status() == 200
  })
}

test "an unchanged rule keeps its id, even once the group has tightened past it" {
  with_server(() => {
    admin = set_up_rooms()
    first = demand(admin, "chain:lux", "area", `{"min":12,"max":90}`)
    expect demand(admin, "group", "area", `{"kind":"decimal","min":15}`).status() == 200
    second = demand(admin, "chain:lux", "area", `{"min":12,"max":80}`)
    expect second.text_at("rules.0.id") == first.text_at("rules.0.id")
    expect second.text_at("rules.1.id") != first.text_at("rules.1.id")
  })
}

test "the group can't remove a field from under a chain's rule" {
  with_server(() => {
    admin = set_up_rooms()
    expect demand(admin, "chain:lux", "area", `{"min":30}`).status() == 200
    refused = admin.delete("/standards/group/room/area")
    expect refused.status() == 409 and rules_at(refused, "rules") == "chain:lux min 30"

    expect admin.delete("/standards/chain:lux/room/area").status() == 204
    expect admin.delete("/standards/group/room/area").status() == 204
    expect admin.delete("/standards/group/room/area").status() == 404
  })
}
