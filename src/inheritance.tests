import ./samples { area, rules_of }

// Every source has the same restriction, under its own name as the id.
fn binding(placement: Placement, waived: [Text]) -> Text {
  sources: List<Source> = [:group, :chain("lux"), :chain("fr"), :country("fr"), :country("lux")]
  all = sources.map(source => {
    Rule { id: "{source}", source, field: area, restriction: :min(30) }
  })

  whole = Map.of(waived, id => (id, Scope {}))
  in_force(all, placement, whole, none).map(term => term.rule.id).join(" ")
}

const paris = Placement { chain: "lux", country: "fr" }

expect binding(paris, []) == "group chain:lux country:fr"
expect binding(Placement { chain: none, country: "lux" }, []) == "group country:lux"

test "a waiver leaves another source's equal restriction in force" {
  expect binding(paris, ["chain:lux"]) == "group country:fr"
  expect binding(paris, ["group", "chain:fr"]) == "chain:lux country:fr"
}

test "a waiver that names records leaves the rule in full for the others" {
  rules = rules_of([:min(30)])
  records = Frozen.of(Set.of([Slug("101")]))
  lifting = Map.of_pairs([(Text("0"), Scope { records })])
  allowing = Map.of_pairs([(Text("0"), Scope { allow: :bound(22), records })])
  expect in_force(rules, paris, lifting, "101").is_empty()
  expect in_force(rules, paris, allowing, "101") == [Term { rule: rules[0], allow: :bound(22) }]

  other = each(none, some("10"), some("1010"))
  expect in_force(rules, paris, each(lifting, allowing), other) == [Term { rule: rules[0] }]
}
