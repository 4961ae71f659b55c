// Whether a chain's or a country's restriction tries to allow more than the group's does.
//
// A hotel has to meet both, so such a restriction couldn't widen anything. It's refused so that its
// author doesn't believe that it has.
import ./rules { Restriction }
import ./values { Kind, Value }

pub fn widens(own: Restriction, group: Restriction) -> Bool {
  // A true narrowing is never refused.
  claim if result {
    any value: Value { own.permits(value) and not group.permits(value) }
  }

  // Nothing wider gets by. A minimum isn't blamed for lacking the group's maximum, and so on.
  claim if not result and are_comparable(own, group) {
    every value: Value {
      if own.permits(value) { group.permits(value) }
    }
  }

  // These are the values that show a bound or a kind to be wider.
  prove if own is :min(bound) | :max(bound) { own.permits(:number(bound)) }
  prove if own is :kind(kind) { own.permits(example_of(kind)) }

  match (own, group) {
    (:choices(listed), _) => listed.any(value => not group.permits(value))
    (:fixed(only), _) => not group.permits(only)
    (:min(bound), :min(_)) | (:max(bound), :max(_)) => not group.permits(:number(bound))
    (:kind(kind), :kind(group_kind)) => not kind.is_within(group_kind)
    else => false
  }
}

spec fn are_comparable(own: Restriction, group: Restriction) -> Bool {
  own is :choices(_) | :fixed(_)
    or (own, group) is (:min(_), :min(_)) | (:max(_), :max(_)) | (:kind(_), :kind(_))
}

spec fn example_of(kind: Kind) -> Value {
  match kind {
    :integer => :number(0)
    :decimal => :number(0.5)
    :text => :text("")
    :boolean => :boolean(true)
  }
}
