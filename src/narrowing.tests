import ./samples { one_of }

expect widens(:min(9), :min(10)) and not widens(:min(10), :min(10))
expect widens(:max(11), :max(10)) and not widens(:max(9), :max(10))
expect widens(:kind(:decimal), :kind(:integer)) and not widens(:kind(:integer), :kind(:decimal))
expect widens(:fixed(:number(9)), :min(10)) and not widens(:fixed(:number(10)), :min(10))

test "a list may be shortened, but not added to" {
  beds = one_of([:text("king"), :text("twin")])
  expect not widens(one_of([:text("twin")]), beds)
  expect widens(one_of([:text("twin"), :text("bunk")]), beds)
}
