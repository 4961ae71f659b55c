// What several rules about one field allow together, and whether they clash.
import ./rules { Rule }
import ./terms { Term, all_permit, as_set, is_required }
import ./values { Kind, Number, Value, max_number, round_up }

spec fn is_of_every_kind(value: Value, terms: [Term]) -> Bool {
  every term in terms {
    if term.rule.restriction is :kind(own) { value.is_of(own) }
  }
}

// Returns the narrowest kind, or none if the rules don't agree on one.
pub fn kind(terms: [Term]) -> Kind? {
  claim if result is some(combined) {
    every value: Value { value.is_of(combined) == is_of_every_kind(value, terms) }
  }

  claim if result is none {
    (every term in terms { term.rule.restriction is not :kind(_) })
      or every value: Value { not is_of_every_kind(value, terms) }
  }

  given =
    terms.filter_map(term => if term.rule.restriction is :kind(own) { some(own) } else { none })
  given.first_where(own => given.all(other => own.is_within(other)))
}

// Returns the tightest minimum, if there is one.
pub fn minimum(terms: [Term]) -> Number? {
  claim (result is none) == every term in terms { term.rule.restriction is not :min(_) }
  claim if result is some(tightest) {
    every number: Number {
      (number >= tightest) == every term in terms {
        if term.rule.restriction is :min(_) { term.permits(:number(number)) }
      }
    }
  }

  terms.filter_map(term => term.minimum()).max()
}

// Returns the tightest maximum, if there is one.
pub fn maximum(terms: [Term]) -> Number? {
  claim (result is none) == every term in terms { term.rule.restriction is not :max(_) }
  claim if result is some(tightest) {
    every number: Number {
      (number <= tightest) == every term in terms {
        if term.rule.restriction is :max(_) { term.permits(:number(number)) }
      }
    }
  }

  terms.filter_map(term => term.maximum()).min()
}

// Returns the combined choice list, or none if no rule lists or fixes values.
pub fn choices(terms: [Term]) -> List<Value>? {
  claim (result is none)
    == every term in terms { term.rule.restriction is not :choices(_) | :fixed(_) }
  claim if result is some(combined) {
    every value: Value { combined.has(value) == all_permit(terms, value) }
  }

  listing = try terms.first_where(term => term.rule.restriction is :choices(_) | :fixed(_))
  var combined: List<Value> = match listing.rule.restriction {
    :choices(listed) =>
      listed.filter_map(value => if all_permit(terms, value) { some(value) } else { none })
    :fixed(only) if all_permit(terms, only) => [only]
    else => []
  }

  if listing.allow is some(:values(extra)) {
    combined += extra.filter_map(value => {
      is_new = not listing.rule.restriction.permits(value)
      if is_new and all_permit(terms, value) { some(value) } else { none }
    })
  }

  combined
}

// Returns whether any value at all meets every rule.
pub fn has_possible_value(terms: [Term]) -> Bool {
  claim result == any value: Value { all_permit(terms, value) }

  // This may be asked of every hotel, so it tries only the shortest list, up to the first fit.
  if terms.min_by(term => term.listed_count() else Int.max_value()) is some(shortest)
      and shortest.listed_count() is not none {
    return shortest.lists_any(value => all_permit(terms, value))
  }

  // With no list, any text or boolean is as good as another. If any number fits then the least one
  // does, or the least whole one.
  least = minimum(terms) else -max_number
  all_permit(terms, :text(""))
    or all_permit(terms, :boolean(true))
    or all_permit(terms, :number(least))
    or all_permit(terms, :number(round_up(least)))
}

// The field has to have a value, and there's none that it can have.
pub spec fn is_impossible(terms: [Term]) -> Bool {
  (any term in terms { term.rule.restriction is :required }) and every value: Value {
    any term in terms { not term.permits(value) }
  }
}

pub fn is_clash(terms: [Term]) -> Bool {
  claim result == is_impossible(terms)

  is_required(terms) and not has_possible_value(terms)
}

// Like `is_impossible`, for rules as they were set.
pub spec fn cannot_be_met(rules: [Rule]) -> Bool {
  (any rule in rules { rule.restriction is :required }) and every value: Value {
    any rule in rules { not rule.restriction.permits(value) }
  }
}

pub fn clash_as_set(rules: [Rule]) -> Bool {
  claim result == cannot_be_met(rules)

  is_clash(as_set(rules))
}

// If the rules clash, returns just enough of them to show it: without any one, the rest could be
// met. Where there's a choice, it blames the earlier ones.
pub fn clashing_terms(terms: [Term]) -> List<Term>? {
  claim (result is not none) == is_impossible(terms)
  claim if result is some(named) { is_impossible(named) }
  claim if result is some(named) {
    every blamed in named {
      any term in terms { identical(term, blamed) }
    }
  }

  claim if result is some(named) {
    every i in 0..named.size { not is_impossible(named.without(i)) }
  }

  if not is_clash(terms) { return none }
  var named = copy terms
  for at in reverse 0..terms.size {
    invariant every i in at..named.size { not is_impossible(named.without(i)) }

    others = named[..at] + named[at + 1..]
    prove every i in at..others.size { not is_impossible(others.without(i)) } by {
      fewer_rules_can_be_met(named.without(i + 1), at)
    }

    if is_clash(others) { named = others }
  }

  named
}

proof fn fewer_rules_can_be_met(terms: [Term], at: Int) {
  require 0 <= at < terms.size, not is_impossible(terms)
  claim not is_impossible(terms.without(at))
}
