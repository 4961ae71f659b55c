// Rules, and what each one allows. The claims in the other modules are in terms of `permits`.
import ./names { Slug }
import ./values { Kind, Number, Value, without_spare_room }

// Who sets a rule. It's written as "group", "chain:lux" or "country:fr".
pub type Source = group | chain(Slug) | country(Slug)

pub Source is Shown {
  fn text(self) -> Text {
    match self {
      :group => "group"
      :chain(id) => "chain:{id}"
      :country(id) => "country:{id}"
    }
  }
}

pub Source is FromText {
  misfit = "must be group, chain:ID or country:ID"

  fn read(text: Str) -> Source? {
    match text.cut(':') {
      ("group", none) => :group
      ("chain", some(id)) => :chain(try Slug.of(id))
      ("country", some(id)) => :country(try Slug.of(id))
      else => none
    }
  }
}

pub type Restriction =
  | kind(Kind)  // This is also what adds a field to a record type.
  | required
  | min(Number)
  | max(Number)
  | choices(Frozen<Set<Value>>)
  | fixed(Value)

// A source has at most one rule on each aspect of a field.
pub type Aspect = kind | required | min | max | choices | fixed

pub fn Restriction.aspect(self) -> Aspect {
  match self {
    :kind(_) => :kind
    :required => :required
    :min(_) => :min
    :max(_) => :max
    :choices(_) => :choices
    :fixed(_) => :fixed
  }
}

pub data Field { record_type: Slug, name: Slug }

// One restriction on one field. A rule is never edited: another restriction is another rule.
pub data Rule { id: Text, source: Source, field: Field, restriction: Restriction }

// A rule as it's read from disk.
pub data SavedRule { id: Text, source: Source, field: Field, restriction: Restriction }

pub Rule is StandIn {
  is_lossless = true

  fn stand_in(self) -> SavedRule {
    Rule { id, source, field, restriction } = self
    SavedRule { id, source, field, restriction }
  }

  fn from_stand_in(take saved: SavedRule) -> Rule? {
    SavedRule { id, source, field, restriction } = take saved
    :choices(listed) = restriction else return Rule { id, source, field, restriction }
    Rule { id, source, field, restriction: :choices(without_spare_room(listed)) }
  }
}

pub spec fn is_among(rule: Rule, rules: [Rule]) -> Bool {
  any other in rules { identical(other, rule) }
}

pub fn Restriction.permits(self, value: Value) -> Bool {
  match self {
    :kind(kind) => value.is_of(kind)
    :required => true
    :min(least) => value is :number(number) and number >= least
    :max(most) => value is :number(number) and number <= most
    :choices(choices) => choices.has(value)
    :fixed(only) => value == only
  }
}

// Returns the kind that one source's rules give a field.
pub fn declared_kind(rules: [Rule]) -> Kind? {
  for rule in rules {
    if rule.restriction is :kind(kind) { return kind }
  }

  none
}
