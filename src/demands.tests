import ./samples { one_of, rules_of }

// Returns the ids of the loosened rules, where the group requires 10 to 200.
fn loosened_ids(demands: Demands, current: [Restriction]) -> Text {
  group = rules_of([:required, :min(10), :max(200)])
  demands.loosened(group, rules_of(current)).map(rule => rule.id).join(" ")
}

test "every group rule that's loosened is named" {
  expect loosened_ids(Demands { required: false, min: 9, max: 200 }, []) == "0 1"
  expect loosened_ids(Demands { choices: [:number(9), :number(201)] }, []) == "1 2"
  expect loosened_ids(Demands {}, []) == "" and loosened_ids(Demands { choices: [] }, []) == ""
}

test "a value that the group has tightened past may stay in its list, and nothing else may" {
  current = [one_of([:number(5), :number(20)])]
  expect loosened_ids(Demands { choices: [:number(20), :number(5), :number(5)] }, current) == ""
  expect loosened_ids(Demands { choices: [:number(5)] }, current) == ""
  expect loosened_ids(Demands { choices: [:number(5), :number(201)] }, current) == "2"
  expect loosened_ids(Demands { fixed: :number(5) }, current) == "1"
  expect loosened_ids(Demands { choices: [:number(5)] }, [:fixed(:number(5)), :min(5)]) == "1"
  expect loosened_ids(Demands { min: 5 }, [:min(5)]) == ""
  expect loosened_ids(Demands { min: 6 }, [:min(5)]) == "1"
}
