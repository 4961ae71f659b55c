// Whether a chain's or a country's restriction tries to allow more than the group's does.
//
// A hotel has to meet both, so such a restriction couldn't widen anything. It's refused so that its
// author doesn't believe that it has.
import ./rules { Restriction, Rule }
import ./values { Kind, Value }

// `current` is the source's rules on the field, before it sets `own`. The group may have ruled out
// a value since the source listed it. That value may stay, since dropping it would end the list's
// waivers.
pub fn widens(own: Restriction, group: Restriction, current: [Rule]) -> Bool {
  claim result == is_wider(own, group, current)

  // These are the values that show a bound or a kind to be wider.
  prove if own is :min(bound) | :max(bound) { own.permits(:number(bound)) }
  prove if own is :kind(kind) { own.permits(example_of(kind)) }

  match (own, group) {
    (:choices(listed), _) =>
      listed.any(value => not group.permits(value) and not is_listed(value, current))
    (:fixed(only), _) => not group.permits(only)
    (:min(bound), :min(_)) | (:max(bound), :max(_)) => not group.permits(:number(bound))
    (:kind(kind), :kind(group_kind)) => not kind.is_within(group_kind)
    else => false
  }
}

fn is_listed(value: Value, rules: [Rule]) -> Bool {
  rules.any(rule => rule.restriction is :choices(listed) and listed.has(value))
}

// It allows a value that the group's doesn't, other than by keeping it in the source's list. A
// minimum isn't blamed for lacking the group's maximum, and so on.
pub spec fn is_wider(own: Restriction, group: Restriction, current: [Rule]) -> Bool {
  are_comparable(own, group) and any value: Value {
    own.permits(value) and not group.permits(value) and not stays_listed(value, own, current)
  }
}

spec fn stays_listed(value: Value, own: Restriction, current: [Rule]) -> Bool {
  own is :choices(_)
    and any rule in current { rule.restriction is :choices(listed) and listed.has(value) }
}

spec fn are_comparable(own: Restriction, group: Restriction) -> Bool {
  own is :choices(_) | :fixed(_)
    or (own, group) is (:min(_), :min(_)) | (:max(_), :max(_)) | (:kind(_), :kind(_))
}

spec fn example_of(kind: Kind) -> Value {
  match kind {
    :integer => :number(0)
    :decimal => :number(0.5)
    :text => :text("")
    :boolean => :boolean(true)
  }
}
