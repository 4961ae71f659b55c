// A rule as a record has to meet it, which is with any allowance that a waiver makes.
import json
import ./rules { Restriction, Rule }
import ./values { Number, Value, list_json }

// Another bound for a minimum or a maximum, or more values for a list or a fixed value.
pub type Allowance = bound(Number) | values(Frozen<Set<Value>>)

pub fn Allowance.permits(self, restriction: Restriction, value: Value) -> Bool {
  match (self, restriction) {
    (:bound(least), :min(_)) => value is :number(number) and number >= least
    (:bound(most), :max(_)) => value is :number(number) and number <= most
    (:values(extra), :choices(_) | :fixed(_)) => extra.has(value)
    else => false
  }
}

pub fn Allowance.to_json(self) -> json.RawJson {
  match self {
    :bound(number) => json.encode_raw(Value.number(number).to_json())
    :values(extra) => list_json(extra.keys())
  }
}

// The two are kept apart, since replies show both, and since merging long lists for each of 20,000
// hotels would be slow.
pub data Term { rule: Rule, allow: Allowance? = none }

pub fn as_set(rules: [Rule]) -> List<Term> { rules.map(rule => Term { rule }) }

pub fn Term.permits(self, value: Value) -> Bool {
  @rule.restriction.permits(value)
    or (@allow is some(allowance) and allowance.permits(@rule.restriction, value))
}

// A rule may have been loosened past its allowance, so these two take whichever goes further.
pub fn Term.minimum(self) -> Number? {
  :min(least) = @rule.restriction else return none
  if @allow is some(:bound(allowed)) and allowed < least { allowed } else { least }
}

pub fn Term.maximum(self) -> Number? {
  :max(most) = @rule.restriction else return none
  if @allow is some(:bound(allowed)) and allowed > most { allowed } else { most }
}

// Returns how many values its rule and its allowance list, or none if it isn't a list or a fixed
// value.
pub fn Term.listed_count(self) -> Int? {
  extra = if @allow is some(:values(allowed)) { allowed.size } else { 0 }
  match @rule.restriction {
    :choices(listed) => listed.size + extra
    :fixed(_) => 1 + extra
    else => none
  }
}

pub inline fn Term.lists_any(self, test: fn(Value) -> Bool) -> Bool {
  (@rule.restriction is :choices(listed) and listed.any(value => test(value)))
    or (@rule.restriction is :fixed(only) and test(only))
    or (@allow is some(:values(extra)) and extra.any(value => test(value)))
}

// `terms` are all about one field, here and wherever else they're combined.
pub fn all_permit(terms: [Term], value: Value) -> Bool { terms.all(term => term.permits(value)) }

pub fn is_required(terms: [Term]) -> Bool { terms.any(term => term.rule.restriction is :required) }
