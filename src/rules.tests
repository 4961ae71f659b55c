import ./samples { one_of, terms_of }
import ./terms { all_permit }

test "a source reads back from its text" (source: Source) {
  expect Source.read("{source}") == source
}

expect Source.read(each("", "chain", "chain:", "group:a", "country:FR", "hotel:a")) is none

test "a range includes its ends, and only numbers" {
  range = terms_of([:min(10), :max(20)])
  expect all_permit(range, :number(10)) and all_permit(range, :number(20))
  expect not all_permit(range, :number(9.999999)) and not all_permit(range, :number(20.000001))
  expect not all_permit(range, :text("15"))
}

test "a whole number is both an integer and a decimal" {
  both = terms_of([:kind(:decimal), :kind(:integer)])
  expect all_permit(both, :number(-3)) and not all_permit(both, :number(-3.5))
}

test "choices and fixed values are matched exactly" {
  restriction = each(one_of([:text("king"), :text("1")]), :fixed(:text("king")))
  expect restriction.permits(:text("king"))
  expect not restriction.permits(:text("King")) and not restriction.permits(:number(1))
}

test "a rule is loaded as it was saved" (rule: Rule) {
  expect Rule.from_stand_in(rule.stand_in()) == rule
}
