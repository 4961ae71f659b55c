import ./samples { one_of }

fn widens_anew(own: Restriction, group: Restriction) -> Bool { widens(own, group, []) }

expect widens_anew(:min(9), :min(10)) and not widens_anew(:min(10), :min(10))
expect widens_anew(:max(11), :max(10)) and not widens_anew(:max(9), :max(10))

expect widens_anew(:kind(:decimal), :kind(:integer))
  and not widens_anew(:kind(:integer), :kind(:decimal))

expect widens_anew(:fixed(:number(9)), :min(10)) and not widens_anew(:fixed(:number(10)), :min(10))

test "a list may be shortened, but not added to" {
  beds = one_of([:text("king"), :text("twin")])
  expect not widens_anew(one_of([:text("twin")]), beds)
  expect widens_anew(one_of([:text("twin"), :text("bunk")]), beds)
}
