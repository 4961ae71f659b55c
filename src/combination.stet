// What several rules about one field allow together, and whether they clash.
import ./rules { Rule, all_permit, is_required }
import ./values { Kind, Number, Value, max_number, round_up }

spec fn is_of_every_kind(value: Value, rules: [Rule]) -> Bool {
  every rule in rules {
    if rule.restriction is :kind(own) { value.is_of(own) }
  }
}

// Returns the narrowest kind, or none if the rules don't agree on one.
pub fn kind(rules: [Rule]) -> Kind? {
  claim if result is some(combined) {
    every value: Value { value.is_of(combined) == is_of_every_kind(value, rules) }
  }

  claim if result is none {
    (every rule in rules { rule.restriction is not :kind(_) })
      or every value: Value { not is_of_every_kind(value, rules) }
  }

  given = rules.filter_map(rule => if rule.restriction is :kind(own) { some(own) } else { none })
  given.first_where(own => given.all(other => own.is_within(other)))
}

// Returns the tightest minimum, if there is one.
pub fn minimum(rules: [Rule]) -> Number? {
  claim every rule in rules {
    if rule.restriction is :min(least) { result is some(tightest) and least <= tightest }
  }

  claim if result is some(tightest) {
    any rule in rules { rule.restriction is :min(least) and least == tightest }
  }

  rules.filter_map(rule => if rule.restriction is :min(least) { some(least) } else { none }).max()
}

// Returns the tightest maximum, if there is one.
pub fn maximum(rules: [Rule]) -> Number? {
  claim every rule in rules {
    if rule.restriction is :max(most) { result is some(tightest) and tightest <= most }
  }

  claim if result is some(tightest) {
    any rule in rules { rule.restriction is :max(most) and most == tightest }
  }

  rules.filter_map(rule => if rule.restriction is :max(most) { some(most) } else { none }).min()
}

// Returns the combined choice list, or none if no rule lists or fixes values.
pub fn choices(rules: [Rule]) -> List<Value>? {
  claim (result is none) == every rule in rules { rule.restriction is not :choices(_) | :fixed(_) }
  claim if result is some(combined) {
    every value: Value { combined.has(value) == all_permit(rules, value) }
  }

  for rule in rules {
    match rule.restriction {
      :choices(listed) =>
        return listed.filter_map(value => if all_permit(rules, value) { some(value) } else { none })
      :fixed(only) => return if all_permit(rules, only) { [only] } else { [] }
      else => {}
    }
  }

  none
}

// Returns whether any value at all meets every rule.
pub fn has_possible_value(rules: [Rule]) -> Bool {
  claim result == any value: Value { all_permit(rules, value) }

  if choices(rules) is some(combined) { return not combined.is_empty() }

  // With no list, any text or boolean is as good as another. If any number fits then the least one
  // does, or the least whole one.
  least = minimum(rules) else -max_number
  all_permit(rules, :text(""))
    or all_permit(rules, :boolean(true))
    or all_permit(rules, :number(least))
    or all_permit(rules, :number(round_up(least)))
}

// The field has to have a value, and there's none that it can have.
pub spec fn is_impossible(rules: [Rule]) -> Bool {
  (any rule in rules { rule.restriction is :required }) and every value: Value {
    any rule in rules { not rule.restriction.permits(value) }
  }
}

pub fn is_clash(rules: [Rule]) -> Bool {
  claim result == is_impossible(rules)

  is_required(rules) and not has_possible_value(rules)
}

// If the rules clash, returns just enough of them to show it: without any one, the rest could be
// met. Where there's a choice, it blames the earlier ones.
pub fn clashing_rules(rules: [Rule]) -> List<Rule>? {
  claim (result is not none) == is_impossible(rules)
  claim if result is some(named) { is_impossible(named) }
  claim if result is some(named) {
    every blamed in named {
      any rule in rules { identical(rule, blamed) }
    }
  }

  claim if result is some(named) {
    every i in 0..named.size { not is_impossible(named.without(i)) }
  }

  if not is_clash(rules) { return none }
  var named = copy rules
  for at in reverse 0..rules.size {
    invariant every i in at..named.size { not is_impossible(named.without(i)) }

    others = named[..at] + named[at + 1..]
    prove every i in at..others.size { not is_impossible(others.without(i)) } by {
      fewer_rules_can_be_met(named.without(i + 1), at)
    }

    if is_clash(others) { named = others }
  }

  named
}

proof fn fewer_rules_can_be_met(rules: [Rule], at: Int) {
  require 0 <= at < rules.size, not is_impossible(rules)
  claim not is_impossible(rules.without(at))
}
