// Waivers that go only so far, or cover only some records.
import json
import tasks
import server/scenarios { Reply, TestClient, kill, start, wait }
import ./scenes {
  Group, demand, manager, place_hotel, put_room, rule_id, rules_at, waive, waive_partly,
  with_lux_minimum,
}

with scenarios

fn Group.waive_large(self, hotel: Str, scope: Str) -> Reply {
  waive_partly(@lux, hotel, @large, scope)
}

fn Group.save(self, hotel: Str, id: Str, area: Str) -> Reply {
  put_room(@admin, hotel, id, `{"area":` + area + "}")
}

fn Group.standard(self, query: Str = "") -> Reply {
  @admin.get("/hotels/paris/standards/room?{query}")
}

// Describes the rules that a record was refused for, each with any allowance.
fn broken(refused: Reply) -> Text {
  expect refused.status() == 422 and refused.text_at("error") == "breaks_rules"
  allowances = json.parse(refused.body).at("rules").list(rule => rule.get("allow")?.json() else "")
  "{rules_at(refused, "rules")} {allowances.join(" ")}".trim()
}

// A standard shows a waiver as it was granted, without its count. No record needs these.
fn as_in_standard(granted: Reply) -> Text { "[" + granted.body.replace(`,"needed_by":0`, "") + "]" }

test "an allowance is another bound, and other rules still bind" {
  with_lux_minimum(group => {
    granted = group.waive_large("paris", `"allow":22`)
    expect granted.status() == 201 and granted.json_at("allow") == "22"
    expect not granted.body.contains("records")
    expect group.save("paris", "1", "22").status() == 201
    expect group.save("paris", "2", "31").status() == 201
    expect broken(group.save("paris", "3", "21.9")) == "chain:lux min 30 22"
    expect broken(group.save("nice", "1", "22")) == "chain:lux min 30"

    shown = group.standard()
    expect shown.json_at("fields.area.min") == "22"
    expect rules_at(shown, "fields.area.rules").ends_with("chain:lux min 30")
    expect shown.json_at("fields.area.waivers") == as_in_standard(granted)
    kill()
    start([])
    expect group.standard().body == shown.body

    expect group.waive_large("paris", `"allow":8`).status() == 200
    expect group.standard().json_at("fields.area.min") == "10"
    expect broken(group.save("paris", "3", "9")) == "group min 10"
  })
}

test "a waiver covers only the records that it names, saved or not" {
  with_lux_minimum(group => {
    granted = group.waive_large("paris", `"allow":22,"records":["101","102"]`)
    expect granted.json_at("records") == `["101","102"]`
    expect broken(group.save("paris", "101", "20")) == "chain:lux min 30 22"
    expect group.save("paris", "101", "22").status() == 201
    expect broken(group.save("paris", "103", "22")) == "chain:lux min 30"
    expect group.standard().json_at("fields.area.min") == "30"
    expect group.standard("record=102").json_at("fields.area.min") == "22"
    for malformed in ["record=12A", "record="] { expect group.standard(malformed).status() == 400 }

    expect group.admin.delete("/hotels/paris/records/room/101").status() == 204
    expect group.admin.get("/hotels/paris/waivers").json_at("items") == "[{granted.body}]"
    expect group.save("paris", "101", "22").status() == 201

    replaced = group.waive_large("paris", `"records":["102"]`)
    expect replaced.status() == 200 and not replaced.body.contains("allow")
    expect group.admin.get("/hotels/paris/failing-records").text_at("items.0.id") == "101"
    shown = group.standard("record=102")
    expect shown.json_at("fields.area.min") == "10"
    expect not rules_at(shown, "fields.area.rules").contains("chain:lux")
    expect shown.json_at("fields.area.waivers") == as_in_standard(replaced)
  })
}

test "an allowance adds values to a list or a fixed value" {
  with_lux_minimum(group => {
    for (source, demands) in [
      ("group", `{"kind":"text","choices":["king","twin","futon","bunk"]}`),
      ("chain:lux", `{"choices":["king","twin"]}`),
      ("country:fr", `{"choices":["king","futon","bunk"]}`),
    ] {
      expect demand(group.admin, source, "bed", demands).status() == 200
    }

    beds = rule_id(group.lux, "chain:lux", "bed", "choices")
    expect waive_partly(group.lux, "paris", beds, `"allow":["futon","sofa"]`).status() == 201
    expect group.standard().json_at("fields.bed.choices") == `["king","futon"]`
    expect group.admin.get("/hotels/nice/standards/room").json_at("fields.bed.choices")
      == `["king"]`

    longer = demand(group.lux, "chain:lux", "bed", `{"choices":["king","twin","bunk"]}`)
    expect longer.text_at("carried_waivers.0.hotel") == "paris"
    expect group.standard().json_at("fields.bed.choices") == `["king","futon","bunk"]`

    view = demand(group.lux, "chain:lux", "view", `{"kind":"text","fixed":"sea"}`)
    granted = waive_partly(group.lux, "paris", view.text_at("rules.1.id"), `"allow":["garden"]`)
    expect granted.status() == 201
    expect group.standard().json_at("fields.view.choices") == `["sea","garden"]`
  })
}

test "an allowance clears a clash only if it leaves every record a value" {
  with_lux_minimum(group => {
    expect group.waive_large("paris", `"allow":22`).status() == 201
    for (most, hotels) in [("25", `["nice"]`), ("20", `["nice","paris"]`)] {
      refused = demand(group.admin, "country:fr", "area", `{"max":` + most + "}")
      expect refused.status() == 409 and refused.int_at("clashes.size") == 1
      expect refused.json_at("clashes.0.hotels") == hotels
      expect rules_at(refused, "clashes.0.rules")
        == "group required true, chain:lux min 30, country:fr max {most}"
    }

    expect waive(group.lux, "nice", group.large).status() == 201
    expect demand(group.admin, "country:fr", "area", `{"max":25}`).status() == 200
    before = group.standard().body
    for scope in [`"allow":26`, `"allow":22,"records":["101"]`] {
      refused = group.waive_large("paris", scope)
      expect refused.status() == 409 and refused.json_at("clashes.0.hotels") == `["paris"]`
      expect group.standard().body == before
    }

    expect group.waive_large("paris", `"allow":25`).status() == 200
  })
}

test "a preview judges each record by the waivers that cover it" {
  with_lux_minimum(group => {
    for (id, area) in [("1", "24"), ("2", "21"), ("3", "24")] {
      expect group.save("osaka", id, area).status() == 201
    }

    expect demand(group.admin, "country:jp", "area", `{"max":25}`).status() == 200
    start_of = `"fails_today":false,"violations":[{"field":"area","rule":"` + group.large
    second = `{"type":"room","id":"2",` + start_of + `","allow":22}]}`
    third = `{"type":"room","id":"3",` + start_of + `"}]}`

    expect group.waive_large("osaka", `"allow":22,"records":["1","2"]`).status() == 201
    limited = group.admin.get("/hotels/osaka/rebranding/lux")
    expect limited.json_at("can_rebrand") == "false"
    expect limited.json_at("failing.items") == "[{second},{third}]"

    expect group.waive_large("osaka", `"allow":22`).status() == 200
    general = group.admin.get("/hotels/osaka/rebranding/lux")
    expect general.json_at("can_rebrand") == "true"
    expect general.json_at("failing.items") == "[{second}]"
    expect place_hotel(group.admin, "osaka", "lux", "jp").status() == 200
  })
}

fn ids_through(last: Int) -> Text { json.encode(List.filled_by(last - 999, i => "{1000 + i}")) }

test "a scope that's malformed, too large, of the wrong kind or no looser is refused" {
  with_lux_minimum(group => {
    for (scope, status, code) in [
      (`"allow":30`, 422, "not_looser"),
      (`"allow":32`, 422, "not_looser"),
      (`"allow":[22]`, 422, "wrong_kind"),
      (`"allow":"22"`, 422, "wrong_kind"),
    ] {
      refused = group.waive_large("paris", scope)
      expect refused.status() == status and refused.text_at("error") == code
    }

    most = `"records":` + ids_through(2141)
    for scope in [
      `"records":[]`,
      `"records":["12A"]`,
      `"allow":[]`,
      `"allow":{}`,
      `"records":` + ids_through(2142),
      most + `,"allow":22.125`,
    ] {
      expect group.waive_large("paris", scope).status() == 400
    }

    expect group.admin.get("/hotels/paris/waivers").int_at("items.size") == 0
    expect group.waive_large("paris", most).json_at("records").size == 7_995

    // Repeats and spare zeros aren't sent back, so this comes to just 8,000.
    full = group.waive_large("paris", most.trim_suffix("]") + `, "1000"],"allow":22.250000`)
    expect full.json_at("allow") == "22.25" and full.json_at("records") == ids_through(2141)
  })
}

test "only the size limits an allowance's list" {
  with_lux_minimum(group => {
    floor = demand(group.lux, "chain:lux", "floor", `{"kind":"integer","fixed":0}`)
    for (last, status) in [(2_598, 201), (2_599, 400)] {
      allow = `"allow":` + json.encode(List.filled_by(last - 999, i => 1000 + i))
      expect waive_partly(group.lux, "paris", floor.text_at("rules.1.id"), allow).status() == status
    }
  })
}

test "a waiver of required may name records, but has no allowance" {
  with_lux_minimum(group => {
    required = rule_id(group.admin, "group", "area", "required")
    expect waive_partly(group.admin, "paris", required, `"allow":0`).text_at("error")
      == "wrong_kind"
    expect waive_partly(group.admin, "paris", required, `"records":["101"]`).status() == 201
    expect put_room(group.admin, "paris", "101", `{}`).status() == 201
    expect broken(put_room(group.admin, "paris", "102", `{}`)) == "group required true"
    expect broken(group.save("paris", "101", "22")) == "chain:lux min 30"
    expect group.standard().json_at("fields.area.required") == "true"
    expect group.standard("record=101").json_at("fields.area.required") == "false"
  })
}

// Has Lux send a minimum, with a waiver of it for Paris.
fn Group.send_with_waiver(self, least: Int, scope: Str) -> Reply {
  waiver = `{"hotel":"paris","restriction":"min","reason":"Listed",` + scope + "}"
  demand(@lux, "chain:lux", "area", `{"waivers":[` + waiver + `],"min":` + "{least}}")
}

// All of Paris's one waiver, apart from its rule.
fn Group.terms_of_waiver(self) -> List<Text> {
  listed = @admin.get("/hotels/paris/waivers")
  ["allow", "records", "reason", "granted_by", "granted_at"].map(
    member => listed.json_at("items.0.{member}")
  )
}

test "a scope that's sent with a rule is carried unchanged, even past its allowance" {
  with_lux_minimum(group => {
    expect group.send_with_waiver(35, `"allow":22,"records":["101"]`).status() == 200
    granted = group.terms_of_waiver()
    expect granted[..3] == [Text("22"), `["101"]`, `"Listed"`]
    wait(1m)

    for (least, named_least) in [("28", "22"), ("20", "20")] {
      loosened = demand(group.admin, "chain:lux", "area", `{"min":` + least + "}")
      expect loosened.int_at("carried_waivers.size") == 1 and group.terms_of_waiver() == granted
      expect group.standard("record=101").json_at("fields.area.min") == named_least
      expect group.standard("record=102").json_at("fields.area.min") == least
    }

    for id in ["101", "102"] { expect group.save("paris", id, "20").status() == 201 }
    expect broken(group.save("paris", "101", "19")) == "chain:lux min 20 22"

    raised = demand(group.lux, "chain:lux", "area", `{"min":21}`)
    expect raised.int_at("ended_waivers.size") == 1
    expect group.admin.get("/hotels/paris/waivers").int_at("items.size") == 0
  })
}

test "a waiver that's refused takes the rule that it was sent with along" {
  with_lux_minimum(group => {
    expect group.send_with_waiver(35, `"allow":36`).text_at("error") == "not_looser"
    expect group.send_with_waiver(35, `"allow":[22]`).text_at("error") == "wrong_kind"
    for scope in [`"records":[]`, `"records":` + ids_through(2142), `"alow":22`] {
      expect group.send_with_waiver(35, scope).status() == 400
    }

    expect rules_at(group.lux.get("/standards/chain:lux/room"), "items") == "chain:lux min 30"
    expect group.admin.get("/hotels/paris/waivers").int_at("items.size") == 0
  })
}

test "a waiver that's sent with an unchanged or a looser rule can't leave a clash" {
  least = each(30, 28)
  with_lux_minimum(group => {
    for hotel in ["paris", "nice"] { expect waive(group.lux, hotel, group.large).status() == 201 }
    expect demand(group.admin, "country:fr", "area", `{"max":25}`).status() == 200
    refused = group.send_with_waiver(least, `"allow":26`)
    expect refused.status() == 409 and refused.json_at("clashes.0.hotels") == `["paris"]`
    expect group.send_with_waiver(least, `"allow":25`).status() == 200
  })
}

test "a clash that takes more rules to show in one hotel lists all that can't meet them" {
  with_lux_minimum(group => {
    beds = `{"kind":"text","choices":["king","twin"]}`
    listed = demand(group.admin, "group", "bed", beds).text_at("rules.1.id")
    king = demand(group.lux, "chain:lux", "bed", `{"fixed":"king"}`).text_at("rules.0.id")
    twin = demand(group.admin, "country:fr", "bed", `{"fixed":"twin"}`).text_at("rules.0.id")
    expect place_hotel(group.admin, "rouen", "lux", "fr").status() == 201

    // Only the group's list keeps Nice from having sofas, but Paris gains nothing by being off it.
    for rule in [king, twin] {
      expect waive_partly(group.admin, "nice", rule, `"allow":["sofa"]`).status() == 201
    }

    expect waive(group.admin, "paris", listed).status() == 201
    expect waive(group.admin, "rouen", king).status() == 201

    refused = demand(group.lux, "chain:lux", "bed", `{"required":true,"fixed":"king"}`)
    expect refused.int_at("clashes.size") == 1 and refused.int_at("clashes.0.rules.size") == 4
    expect refused.json_at("clashes.0.hotels") == `["nice","paris"]`
  })
}

test "of a smaller allowance and a new rule that clash only together, one is refused" {
  with_lux_minimum(group => {
    for hotel in ["paris", "nice"] {
      expect group.waive_large(hotel, `"allow":22`).status() == 201
    }

    replies = simulate(only: [], () => tasks.map_index(2, i => match i {
      0 => group.waive_large("paris", `"allow":26`)
      else => demand(group.admin, "country:fr", "area", `{"max":25}`)
    }))

    expect replies.map(reply => reply.status()).sorted() == [200, 409]
  })
}

test "a scope is loaded as it was saved" (scope: Scope) {
  expect Scope.from_stand_in(scope.stand_in()) == scope
}
