// How far a waiver goes, and for which records. Here and elsewhere, a `record` is an id, or none
// for a record that no waiver names.
import ./names { Slug }
import ./rules { Restriction, Rule }
import ./terms { Allowance, Term }
import ./values { Value, without_spare_room }

// With no allowance it lifts its rule altogether, and with no list it covers every record.
pub data Scope { allow: Allowance? = none, records: Frozen<Set<Slug>>? = none }

// A scope as it's read from disk.
pub data SavedScope { allow: Allowance? = none, records: Frozen<Set<Slug>>? = none }

pub Scope is StandIn {
  is_lossless = true

  fn stand_in(self) -> SavedScope {
    Scope { allow, records } = self
    SavedScope { allow, records }
  }

  fn from_stand_in(take saved: SavedScope) -> Scope? {
    records = saved.records.map(ids => without_spare_room(ids))
    :values(extra) = saved.allow else return Scope { allow: saved.allow, records }
    Scope { allow: :values(without_spare_room(extra)), records }
  }
}

pub fn Scope.is_whole(self) -> Bool { @allow is none and @records is none }

pub fn Scope.covers(self, record: Str?) -> Bool {
  named = @records else return true
  record is some(id) and named.has(id)
}

// In these, `waiver` is the scope of a hotel's waiver of one rule, if it has one.
pub spec fn is_covered(waiver: Scope?, record: Str?) -> Bool {
  waiver is some(scope) and if scope.records is some(named) { record is some(id) and named.has(id) }
}

pub spec fn is_lifted(waiver: Scope?, record: Str?) -> Bool {
  is_covered(waiver, record) and waiver?.allow is none
}

pub spec fn allowance(waiver: Scope?, record: Str?) -> Allowance? {
  if is_covered(waiver, record) { waiver?.allow } else { none }
}

// Neither the rule nor its waiver lets this record have the value.
pub spec fn forbids(restriction: Restriction, waiver: Scope?, record: Str?, value: Value) -> Bool {
  not restriction.permits(value)
    and not is_lifted(waiver, record)
    and not (allowance(waiver, record) is some(allow) and allow.permits(restriction, value))
}

// The rule doesn't let this record leave the field out.
pub spec fn requires(restriction: Restriction, waiver: Scope?, record: Str?) -> Bool {
  restriction is :required and not is_lifted(waiver, record)
}

// Returns what's left of a rule for one record, or none if it's lifted altogether.
pub fn term_for(rule: Rule, waiver: Scope?, record: Str?) -> Term? {
  claim (result is none) == is_lifted(waiver, record)
  claim if result is some(term) {
    identical(term.rule, rule) and identical(term.allow, allowance(waiver, record))
  }

  if waiver is some(scope) and scope.covers(record) {
    Term { rule, allow: try scope.allow }
  } else {
    Term { rule }
  }
}
