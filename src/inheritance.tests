import ./samples { area }

// Every source has the same restriction, under its own name as the id.
fn binding(placement: Placement, waived: [Text]) -> Text {
  sources: List<Source> = [:group, :chain("lux"), :chain("fr"), :country("fr"), :country("lux")]
  all = sources.map(source => {
    Rule { id: "{source}", source, field: area, restriction: :min(30) }
  })

  in_force(all, placement, waived).map(rule => rule.id).join(" ")
}

const paris = Placement { chain: "lux", country: "fr" }

expect binding(paris, []) == "group chain:lux country:fr"
expect binding(Placement { chain: none, country: "lux" }, []) == "group country:lux"

test "a waiver leaves another source's equal restriction in force" {
  expect binding(paris, ["chain:lux"]) == "group country:fr"
  expect binding(paris, ["group", "chain:fr"]) == "chain:lux country:fr"
}
