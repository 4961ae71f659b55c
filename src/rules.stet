// Rules, and what each one allows. The claims in the other modules are in terms of `permits`.
import ./names { Slug }
import ./values { Kind, Number, Value }

// Who sets a rule. It's written as "group", "chain:lux" or "country:fr".
pub type Source = group | chain(Slug) | country(Slug)

pub Source is Shown {
  fn text(self) -> Text {
    match self {
      :group => "group"
      :chain(id) => "chain:{id}"
      :country(id) => "country:{id}"
    }
  }
}

pub Source is FromText {
  misfit = "must be group, chain:ID or country:ID"

  fn read(text: Str) -> Source? {
    match text.cut(':') {
      ("group", none) => :group
      ("chain", some(id)) => :chain(try Slug.of(id))
      ("country", some(id)) => :country(try Slug.of(id))
      else => none
    }
  }
}

pub type Restriction =
  | kind(Kind)  // This is also what adds a field to a record type.
  | required
  | min(Number)
  | max(Number)
  | choices(Frozen<Set<Value>>)
  | fixed(Value)

// One restriction on one field. A rule is never edited: another restriction is another rule.
pub data Rule { id: Text, source: Source, record_type: Slug, field: Slug, restriction: Restriction }

pub fn Restriction.permits(self, value: Value) -> Bool {
  match self {
    :kind(kind) => value.is_of(kind)
    :required => true
    :min(least) => value is :number(number) and number >= least
    :max(most) => value is :number(number) and number <= most
    :choices(choices) => choices.has(value)
    :fixed(only) => value == only
  }
}

// `rules` are all about one field, here and wherever else they're combined.
pub fn all_permit(rules: [Rule], value: Value) -> Bool {
  rules.all(rule => rule.restriction.permits(value))
}

pub fn is_required(rules: [Rule]) -> Bool { rules.any(rule => rule.restriction is :required) }
