import server/scenarios
import ../scenes {
  demand, manager, place_hotel, rule_id, rules_at, set_up_rooms, waive, with_server,
}

with scenarios

test "only a rule's own source waives it, and nobody waives a kind" {
  with_server(() => {
    admin = set_up_rooms()
    (lux, paris) = (manager(admin, "ann", "chain:lux"), manager(admin, "bob", "hotel:paris"))
    own = demand(lux, "chain:lux", "area", `{"min":30}`).text_at("rules.0.id")
    groups = rule_id(admin, "group", "area", "min")
    expect waive(paris, "paris", own).status() == 403
    expect waive(lux, "paris", groups).status() == 403
    expect waive(lux, "nowhere", own).status() == 404
    expect waive(admin, "paris", rule_id(admin, "group", "area", "kind")).status() == 422

    expect waive(lux, "paris", own).status() == 201
    expect waive(admin, "paris", groups).status() == 201
    expect lux.delete("/hotels/paris/waivers/{groups}").status() == 403
    expect lux.delete("/hotels/paris/waivers/{own}").status() == 204
    left = paris.get("/hotels/paris/waivers")
    expect left.int_at("items.size") == 1 and left.text_at("items.0.rule.id") == groups
  })
}

test "a waiver lets its own hotel join a chain, and can't be revoked while it's needed" {
  with_server(() => {
    admin = set_up_rooms()
    large = demand(admin, "chain:lux", "area", `{"min":30}`).text_at("rules.0.id")
    expect demand(admin, "country:jp", "area", `{"max":25}`).status() == 200
    expect waive(admin, "osaka", large).status() == 201
    expect place_hotel(admin, "osaka", "lux", "jp").status() == 200
    expect place_hotel(admin, "kyoto", "lux", "jp").status() == 409

    refused = admin.delete("/hotels/osaka/waivers/{large}")
    expect refused.status() == 409
    expect rules_at(refused, "clashes.0.rules")
      == "group required true, chain:lux min 30, country:jp max 25"
    expect admin.get("/hotels/osaka/waivers").int_at("items.size") == 1

    // It ends when the hotel leaves the chain.
    expect place_hotel(admin, "osaka", "inn", "jp").status() == 200
    expect place_hotel(admin, "osaka", "lux", "jp").status() == 409
  })
}

test "a new rule can come with waivers for the hotels where it would clash" {
  with_server(() => {
    admin = set_up_rooms()
    expect demand(admin, "country:fr", "area", `{"max":25}`).status() == 200
    start = `{"min":30,"waivers":[{"hotel":"nice","restriction":"min","reason":"Old"}`
    refused = demand(admin, "chain:lux", "area", start + `]}`)
    expect refused.json_at("clashes.0.hotels") == `["paris"]`
    expect admin.get("/hotels/nice/waivers").int_at("items.size") == 0

    for (second, status) in [
      (`,{"hotel":"nowhere","restriction":"min","reason":"Old"}]}`, 422),
      (`,{"hotel":"paris","restriction":"max","reason":"That's France's rule"}]}`, 422),
      (`,{"hotel":"paris","restriction":"min","reason":"Old"}]}`, 200),
    ] {
      expect demand(admin, "chain:lux", "area", start + second).status() == status
    }
  })
}

test "a waiver ends when its restriction is tightened, and no sooner" {
  with_server(() => {
    admin = set_up_rooms()
    beds = demand(admin, "chain:lux", "bed", `{"choices":["king","queen"]}`).text_at("rules.0.id")
    expect waive(admin, "paris", beds).status() == 201
    same = demand(admin, "chain:lux", "bed", `{"choices":["queen","king"],"required":true}`)
    expect same.int_at("ended_waivers.size") == 0

    changed = demand(admin, "chain:lux", "bed", `{"choices":["king"]}`)
    expect changed.text_at("ended_waivers.0.hotel") == "paris"
    expect admin.get("/hotels/paris/waivers").int_at("items.size") == 0
  })
}
