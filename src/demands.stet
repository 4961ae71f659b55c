// What one source asks of one field, as its manager writes it.
import format
import json { Json }
import ./grants { Grant }
import ./names { Slug }
import ./narrowing { is_wider, widens }
import ./rules { Aspect, Restriction, Rule, is_among }
import ./values { Kind, Number, Value }

pub type Choices = List<Value> where it.size <= 500

// A waiver of one of the restrictions beside it. A rule that would clash in a few hotels has to
// come with theirs, since it has no id to waive until it's accepted.
pub data Exemption { hotel: Slug, restriction: Aspect, grant: format.Flat<Grant> }

pub data Demands {
  kind: Kind? = none,
  required: Bool? = none,
  min: Number? = none,
  max: Number? = none,
  choices: Choices? = none,
  fixed: Value? = none,
  waivers: List<Exemption> = [],
}

pub Demands is Json

// The restriction is one of those that the manager wrote.
spec fn Demands.ask_for(self, restriction: Restriction) -> Bool {
  match restriction {
    :kind(kind) => @kind == kind
    :required => @required == true
    :min(least) => @min == least
    :max(most) => @max == most
    :choices(choices) => @choices is some(listed)
      and every value: Value { choices.has(value) == listed.has(value) }
    :fixed(only) => @fixed == only
  }
}

pub fn Demands.restrictions(self) -> List<Restriction> {
  claim every restriction: Restriction { result.has(restriction) == @ask_for(restriction) }

  var all = List<Restriction>()
  if @kind is some(kind) { all.push(:kind(kind)) }
  if @required == true { all.push(:required) }
  if @min is some(least) { all.push(:min(least)) }
  if @max is some(most) { all.push(:max(most)) }
  if @choices is some(listed) { all.push(:choices(Frozen.of(Set.of(listed)))) }
  if @fixed is some(only) { all.push(:fixed(only)) }
  all
}

// Returns false for a bound on something that isn't a number, or a value of another kind.
pub fn Demands.suit(self, kind: Kind) -> Bool {
  (kind is :integer | :decimal or (@min is none and @max is none))
    and (@choices?.all(choice => choice.is_of(kind)) else true)
    and (@fixed?.is_of(kind) else true)
}

spec fn is_new(restriction: Restriction, current: [Rule]) -> Bool {
  every rule in current { rule.restriction != restriction }
}

// These demands say that a required field isn't, or newly allow a value that `base` forbids.
spec fn Demands.widen(self, base: Restriction, current: [Rule]) -> Bool {
  (base is :required and @required == false) or any own: Restriction {
    @ask_for(own) and is_new(own, current) and is_wider(own, base, current)
  }
}

// Returns the group's rules that these demands try to widen. A restriction that's already one of
// the source's `current` rules is let be, since the group may have tightened past it.
pub fn Demands.widened(self, group: [Rule], current: [Rule]) -> List<Rule> {
  claim every rule in group {
    if @widen(rule.restriction, current) { is_among(rule, result) }
  }

  claim every named in result {
    is_among(named, group) and @widen(named.restriction, current)
  }

  added = @restrictions().filter(own => not current.any(rule => rule.restriction == own))
  group.filter(rule => {
    (rule.restriction is :required and @required == false)
      or added.any(own => widens(own, rule.restriction, current))
  })
}
