import ./rules { Restriction }
import ./samples { one_of, rules_of }

fn clashing_ids(restrictions: [Restriction]) -> Text? {
  clashing_rules(rules_of(restrictions)).map(named => named.map(rule => rule.id).join(" "))
}

test "the tightest bounds win" {
  bounds = rules_of([:min(10), :max(200), :min(30), :max(80), :min(20)])
  expect minimum(bounds) == 30 and maximum(bounds) == 80
  expect minimum([]) is none and maximum([]) is none
}

test "a combined list leaves out what a range or a fixed value rules out" {
  sizes = one_of([:number(4), :number(1), :number(2)])
  expect choices(rules_of([sizes, :min(2)])) == some([:number(4), :number(2)])
  expect choices(rules_of([sizes, :fixed(:number(1))])) == some([:number(1)])
  expect choices(rules_of([:fixed(:number(3)), sizes])) == some([])
  expect choices(rules_of([:min(2)])) is none
}

test "a clash names no bystander" {
  expect clashing_ids([:kind(:decimal), :required, :min(10), :min(30), :max(25)]) == "1 3 4"
}

test "bounds that meet leave one value, and an optional field needs none" {
  expect clashing_ids([:required, :min(25), :max(25)]) is none
  expect clashing_ids([:min(30), :max(25)]) is none
}

test "a range may hold no whole number" {
  expect clashing_ids([:required, :kind(:integer), :min(-2.9), :max(-2.1)]) == "0 1 2 3"
  expect clashing_ids([:required, :kind(:integer), :min(-2.9), :max(-2)]) is none
  expect clashing_ids([:required, :kind(:decimal), :min(-2.9), :max(-2.1)]) is none
}

test "three lists can clash though each two overlap" {
  (king, queen, twin) = (Value.text("king"), Value.text("queen"), Value.text("twin"))
  lists = [:required, one_of([king, queen]), one_of([queen, twin]), one_of([twin, king])]
  expect clashing_ids(lists) == "0 1 2 3"
}

test "without any one of the rules that a clash names, the rest can be met" (
  restrictions: List<Restriction>,
) {
  named = clashing_rules(rules_of(restrictions + [:required])) else return
  for dropped in named {
    expect not is_clash(named.filter(rule => rule.id != dropped.id))
  }
}
