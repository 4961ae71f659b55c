import ./samples { rules_of }
import ./terms { Allowance }

fn only_101() -> Frozen<Set<Slug>> { Frozen.of(Set.of([Slug("101")])) }

// Checks a room against a required area of 30 to 90, where one of those rules has a waiver.
fn broken(id: Str, area: Value?, rule_id: Text, scope: Scope) -> List<(Text, Allowance?)> {
  var room = Record { values: Map() }
  if area is some(value) { room.values["area"] = value }
  room.broken_terms(id, rules_of([:required, :min(30), :max(90)]), Map.of_pairs([(rule_id, scope)]))
    .map(term => (term.rule.id, term.allow))
}

test "an allowance is named only where it covers the record and falls short" {
  scope = Scope { allow: :bound(22), records: only_101() }
  expect broken("101", :number(22), "1", scope).is_empty()
  expect broken("101", :number(21.9), "1", scope) == [("1", :bound(22))]
  expect broken("102", :number(22), "1", scope) == [("1", none)]
  expect broken("101", :number(91), "1", scope) == [("2", none)]
}

test "a waiver of required lets only its own records leave the field out" {
  scope = Scope { records: only_101() }
  expect broken("101", none, "0", scope).is_empty()
  expect broken("102", none, "0", scope) == [("0", none)]
  expect broken("101", :number(22), "0", scope) == [("1", none)]
}
