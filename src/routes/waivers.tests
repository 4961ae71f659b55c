import tasks
import server/scenarios
import ../scenes {
  demand, manager, place_hotel, rule_id, rules_at, set_up_rooms, waive, with_server,
}

with scenarios

test "only a rule's own source waives it, and nobody waives a kind" {
  with_server(() => {
    admin = set_up_rooms()
    (lux, paris) = (manager(admin, "ann", "chain:lux"), manager(admin, "bob", "hotel:paris"))
    own = demand(lux, "chain:lux", "area", `{"min":30}`).text_at("rules.0.id")
    groups = rule_id(admin, "group", "area", "min")
    expect waive(paris, "paris", own).status() == 403
    expect waive(lux, "paris", groups).status() == 403
    expect waive(lux, "nowhere", own).status() == 404
    expect waive(admin, "paris", rule_id(admin, "group", "area", "kind")).status() == 422

    expect waive(lux, "paris", own).status() == 201
    expect waive(admin, "paris", groups).status() == 201
    expect lux.delete("/hotels/paris/waivers/{groups}").status() == 403
    expect lux.delete("/hotels/paris/waivers/{own}").status() == 204
    left = paris.get("/hotels/paris/waivers")
    expect left.int_at("items.size") == 1 and left.text_at("items.0.rule.id") == groups
  })
}

test "a waiver lets its own hotel join a chain, and can't be revoked while it's needed" {
  with_server(() => {
    admin = set_up_rooms()
    large = demand(admin, "chain:lux", "area", `{"min":30}`).text_at("rules.0.id")
    expect demand(admin, "country:jp", "area", `{"max":25}`).status() == 200
    expect waive(admin, "osaka", large).status() == 201
    expect place_hotel(admin, "osaka", "lux", "jp").status() == 200
    expect place_hotel(admin, "kyoto", "lux", "jp").status() == 409

    refused = admin.delete("/hotels/osaka/waivers/{large}")
    expect refused.status() == 409
    expect rules_at(refused, "clashes.0.rules")
      == "group required true, chain:lux min 30, country:jp max 25"
    expect admin.get("/hotels/osaka/waivers").int_at("items.size") == 1

    // It ends when the hotel leaves the chain.
    expect place_hotel(admin, "osaka", "inn", "jp").status() == 200
    expect place_hotel(admin, "osaka", "lux", "jp").status() == 409
  })
}

test "a new rule can come with waivers for the hotels where it would clash" {
  with_server(() => {
    admin = set_up_rooms()
    expect demand(admin, "country:fr", "area", `{"max":25}`).status() == 200
    start = `{"min":30,"waivers":[{"hotel":"nice","restriction":"min","reason":"Old"}`
    refused = demand(admin, "chain:lux", "area", start + `]}`)
    expect refused.json_at("clashes.0.hotels") == `["paris"]`
    expect admin.get("/hotels/nice/waivers").int_at("items.size") == 0

    for (second, status) in [
      (`,{"hotel":"nowhere","restriction":"min","reason":"Old"}]}`, 422),
      (`,{"hotel":"paris","restriction":"max","reason":"That's France's rule"}]}`, 422),
      (`,{"hotel":"paris","restriction":"min","reason":"Old"}]}`, 200),
    ] {
      expect demand(admin, "chain:lux", "area", start + second).status() == status
    }
  })
}

test "a waiver ends when its restriction is tightened, and no sooner" {
  with_server(() => {
    admin = set_up_rooms()
    beds = demand(admin, "chain:lux", "bed", `{"choices":["king","queen"]}`).text_at("rules.0.id")
    expect waive(admin, "paris", beds).status() == 201
    same = demand(admin, "chain:lux", "bed", `{"choices":["queen","king"],"required":true}`)
    expect same.int_at("ended_waivers.size") == 0

    changed = demand(admin, "chain:lux", "bed", `{"choices":["king"]}`)
    expect changed.text_at("ended_waivers.0.hotel") == "paris"
    expect admin.get("/hotels/paris/waivers").int_at("items.size") == 0
  })
}

const waivable: List<Text> = ["required", "min", "max", "choices", "fixed"]

// Demands five restrictions, each with a waiver for Paris.
fn five_waived() -> Text {
  waivers = waivable.map(name => `{"hotel":"paris","reason":"Old","restriction":"` + name + `"}`)
  five_from(1).trim_suffix("}") + `,"waivers":[` + waivers.join(",") + "]}"
}

fn five_from(least: Int) -> Text {
  `{"kind":"integer","required":true,"max":9,"choices":[1],"fixed":1,"min":` + "{least}}"
}

test "a source that fills its room for waivers at a hotel takes none of the others'" {
  with_server(() => {
    admin = set_up_rooms()
    inn = manager(admin, "ann", "chain:inn")
    for i in 0..200 {
      expect demand(inn, "chain:inn", "f{i}", five_waived()).status() == 200
    }

    for source in ["chain:lux", "country:fr", "group"] {
      own = demand(admin, source, "fee", `{"kind":"integer","max":9}`).text_at("rules.1.id")
      expect waive(admin, "paris", own).status() == 201
    }

    extra = demand(inn, "chain:inn", "area", `{"min":30}`).text_at("rules.0.id")
    for refused in [
      waive(inn, "paris", extra),
      waive(admin, "paris", extra),
      demand(inn, "chain:inn", "f200", five_waived()),
    ] {
      expect refused.status() == 409
      expect refused.text_at("message") == "A source can have 1,000 waivers at each hotel."
    }

    expect waive(inn, "nice", extra).status() == 201
    loosened = demand(inn, "chain:inn", "f0", five_from(0))
    expect waive(inn, "paris", loosened.text_at("carried_waivers.0.rule")).status() == 200
  })
}

test "of three grants at once for a source's last place at a hotel, one is taken" {
  set_time_limit(5m)
  with_server(() => {
    admin = set_up_rooms()
    for i in 0..199 {
      expect demand(admin, "chain:inn", "f{i}", five_waived()).status() == 200
    }

    ids = List.filled_by(
      7,
      i => demand(admin, "chain:inn", "g{i}", five_from(1)).text_at("rules.1.id"),
    )
    for id in ids[3..] { expect waive(admin, "paris", id).status() == 201 }
    replies = tasks.map_index(3, i => waive(admin, "paris", ids[i]))
    expect replies.map(reply => reply.status()).sorted() == [201, 409, 409]
  })
}
