import json
import tasks
import server/scenarios
import ./scenes {
  demand, manager, place_hotel, rule_at, rules_at, set_up_rooms, waive, with_server,
}

with scenarios

const lux_in_japan = "group required true, chain:lux min 30, country:jp max 25"

test "a rule that leaves hotels no value is refused, with the clashing rules and the hotels" {
  with_server(() => {
    admin = set_up_rooms()
    expect demand(admin, "chain:lux", "area", `{"min":30}`).status() == 200
    expect demand(admin, "country:fr", "area", `{"max":30}`).status() == 200

    refused = demand(admin, "country:fr", "area", `{"max":29.9}`)
    expect refused.status() == 409 and refused.int_at("clashes.size") == 1
    expect refused.json_at("clashes.0.hotels") == `["nice","paris"]`
    expect rules_at(refused, "clashes.0.rules")
      == "group required true, chain:lux min 30, country:fr max 29.9"
    expect rules_at(admin.get("/standards/country:fr/room"), "items") == "country:fr max 30"
  })
}

test "a chain and a country may disagree until a hotel would be in both" {
  with_server(() => {
    admin = set_up_rooms()
    expect demand(admin, "chain:lux", "area", `{"min":30}`).status() == 200
    expect demand(admin, "country:jp", "area", `{"max":25}`).status() == 200
    for hotel in ["new", "osaka", "paris"] {
      refused = place_hotel(admin, hotel, "lux", "jp")
      expect refused.status() == 409 and rules_at(refused, "clashes.0.rules") == lux_in_japan
    }

    expect admin.get("/hotels/osaka").text_at("chain") == "inn"
    expect admin.get("/hotels/new").status() == 404
  })
}

test "the group can't drop the last choice that a chain allows" {
  with_server(() => {
    admin = set_up_rooms()
    expect demand(admin, "chain:inn", "bed", `{"fixed":"twin"}`).status() == 200
    refused = demand(admin, "group", "bed", `{"kind":"text","required":true,"choices":["king"]}`)
    expect rules_at(refused, "clashes.0.rules")
      == `group required true, group choices ["king"], chain:inn fixed "twin"`
  })
}

test "a field that two sources give different kinds can't become required" {
  with_server(() => {
    admin = set_up_rooms()
    expect demand(admin, "chain:lux", "safe", `{"kind":"boolean"}`).status() == 200
    expect demand(admin, "country:fr", "safe", `{"kind":"text"}`).status() == 200
    expect demand(admin, "country:fr", "safe", `{"kind":"text","required":true}`).status() == 409
  })
}

test "a source with no hotels yet can't contradict the group" {
  with_server(() => {
    admin = set_up_rooms()
    expect admin.put("/chains/new", `{"name":"New"}`).status() == 201
    refused = demand(admin, "chain:new", "area", `{"min":300}`)
    expect refused.status() == 409 and refused.json_at("clashes.0.hotels") == "[]"
  })
}

test "a long list of clashes says that it was cut short" {
  with_server(() => {
    admin = set_up_rooms()
    for count in 1..=21 {
      expect demand(admin, "chain:lux", "f{count}", `{"kind":"text","required":true}`).status()
        == 200
      expect demand(admin, "country:jp", "f{count}", `{"kind":"boolean"}`).status() == 200
      refused = place_hotel(admin, "osaka", "lux", "jp")
      expect refused.int_at("clashes.size") == min(count, 20)
      expect refused.json_at("has_more_clashes") == "{count > 20}"
    }
  })
}

test "each clash that's shown has all its hotels, even if the list was cut short" {
  sorts_by_country = each(true, false)
  with_server(() => {
    admin = set_up_rooms()
    var hotels = Map<Text, List<Text>>()
    for country in 10..35 {
      expect admin.put("/countries/{country}", `{"name":"A name"}`).status() == 201
      expect demand(admin, "country:{country}", "area", `{"max":25}`).status() == 200
      ids = List.filled_by(3, i => if sorts_by_country { "{country}-{i}" } else { "{i}-{country}" })
      for id in ids {
        expect place_hotel(admin, id, "lux", "{country}").status() == 201
      }

      hotels["country:{country}"] = ids
    }

    refused = demand(admin, "chain:lux", "area", `{"min":30}`)
    expect refused.status() == 409 and refused.int_at("clashes.size") == 20
    expect refused.json_at("has_more_clashes") == "true"
    for i in 0..20 {
      country = refused.text_at("clashes.{i}.rules.2.source")
      expect refused.json_at("clashes.{i}.hotels") == json.encode(hotels[country])
    }
  })
}

test "a hotel that has two of the clashes is named in both" {
  with_server(() => {
    admin = set_up_rooms()
    small = demand(admin, "country:fr", "area", `{"max":25,"fixed":20}`)
    expect waive(admin, "paris", small.text_at("rules.0.id")).status() == 201
    refused = demand(admin, "chain:lux", "area", `{"min":30}`)
    expect rule_at(refused, "clashes.0.rules.2") == "country:fr max 25"
    expect refused.json_at("clashes.0.hotels") == `["nice"]`
    expect rule_at(refused, "clashes.1.rules.2") == "country:fr fixed 20"
    expect refused.json_at("clashes.1.hotels") == `["nice","paris"]`
  })
}

test "of three changes at once that clash only together, one is refused" {
  with_server(() => {
    admin = set_up_rooms()
    (lux, japan) = (manager(admin, "ann", "chain:lux"), manager(admin, "bob", "country:jp"))
    replies = simulate(only: [], () => tasks.map_index(3, i => match i {
      0 => demand(lux, "chain:lux", "area", `{"min":30}`)
      1 => demand(japan, "country:jp", "area", `{"max":25}`)
      else => place_hotel(admin, "osaka", "lux", "jp")
    }))

    expect replies.map(reply => reply.status()).sorted() == [200, 200, 409]
  })
}
