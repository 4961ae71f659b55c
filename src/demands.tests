import ./samples { one_of, rules_of }

// Returns the ids of the widened rules, where the group requires 10 to 200.
fn widened_ids(demands: Demands, current: [Restriction]) -> Text {
  group = rules_of([:required, :min(10), :max(200)])
  demands.widened(group, rules_of(current)).map(rule => rule.id).join(" ")
}

test "every group rule that's widened is named" {
  expect widened_ids(Demands { required: false, min: 9, max: 200 }, []) == "0 1"
  expect widened_ids(Demands { choices: [:number(9), :number(201)] }, []) == "1 2"
  expect widened_ids(Demands {}, []) == "" and widened_ids(Demands { choices: [] }, []) == ""
}

test "a value that the group has tightened past may stay in its list, and nothing else may" {
  current = [one_of([:number(5), :number(20)])]
  expect widened_ids(Demands { choices: [:number(20), :number(5), :number(5)] }, current) == ""
  expect widened_ids(Demands { choices: [:number(5)] }, current) == ""
  expect widened_ids(Demands { choices: [:number(5), :number(201)] }, current) == "2"
  expect widened_ids(Demands { fixed: :number(5) }, current) == "1"
  expect widened_ids(Demands { choices: [:number(5)] }, [:fixed(:number(5)), :min(5)]) == "1"
  expect widened_ids(Demands { min: 5 }, [:min(5)]) == ""
  expect widened_ids(Demands { min: 6 }, [:min(5)]) == "1"
}
