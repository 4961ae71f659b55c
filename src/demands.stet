// What one source asks of one field, as its manager writes it.
import json { Json }
import ./names { Reason, Slug }
import ./narrowing { widens }
import ./rules { Aspect, Restriction, Rule }
import ./values { Kind, Number, Value }

pub type Choices = List<Value> where it.size <= 500

// A waiver of one of the restrictions beside it. A rule that would clash in a few hotels has to
// come with theirs, since it has no id to waive until it's accepted.
pub data Exemption { hotel: Slug, restriction: Aspect, reason: Reason }

pub data Demands {
  kind: Kind? = none,
  required: Bool? = none,
  min: Number? = none,
  max: Number? = none,
  choices: Choices? = none,
  fixed: Value? = none,
  waivers: List<Exemption> = [],
}

pub Demands is Json

pub fn Demands.restrictions(self) -> List<Restriction> {
  var all = List<Restriction>()
  if @kind is some(kind) { all.push(:kind(kind)) }
  if @required == true { all.push(:required) }
  if @min is some(least) { all.push(:min(least)) }
  if @max is some(most) { all.push(:max(most)) }
  if @choices is some(listed) { all.push(:choices(Frozen.of(Set.of(listed)))) }
  if @fixed is some(only) { all.push(:fixed(only)) }
  all
}

// Returns false for a bound on something that isn't a number, or a value of another kind.
pub fn Demands.suit(self, kind: Kind) -> Bool {
  (kind is :integer | :decimal or (@min is none and @max is none))
    and (@choices?.all(choice => choice.is_of(kind)) else true)
    and (@fixed?.is_of(kind) else true)
}

// Returns the group's rules that these demands try to loosen. A restriction that's already one of
// the source's `current` rules is let be, since the group may have tightened past it.
pub fn Demands.loosened(self, group: [Rule], current: [Rule]) -> List<Rule> {
  added = @restrictions().filter(own => not current.any(rule => rule.restriction == own))
  group.filter(rule => {
    (rule.restriction is :required and @required == false)
      or added.any(own => widens(own, rule.restriction))
  })
}
