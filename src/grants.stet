// A waiver as its granter writes it.
import error
import json { Json }
import ./names { Reason, Slug }
import ./rules { Restriction }
import ./scopes { Scope }
import ./terms { Allowance }
import ./values { Kind, Number, Value }

// A lone text or boolean suits no rule. It's read so that it can be refused as the wrong kind.
pub type Allow = number(Number) | list(AllowedValues) | text(Text) | boolean(Bool)
pub Allow is Json { tag = :untagged }

pub type AllowedValues = List<Value> where not it.is_empty(), "can't be empty"
pub type RecordIds = List<Slug> where not it.is_empty(), "can't be empty"

pub data Grant { reason: Reason, allow: Allow? = none, records: RecordIds? = none }
  where shown_size(allow, records) <= 8_000, "can have 8,000 bytes in allow and records together"

pub Grant is Json

// The bytes of their JSON in a reply, which has no repeats or spare zeros.
fn shown_size(allow: Allow?, records: RecordIds?) -> Int {
  (allow?.allowance()?.to_json().text().size else 0)
    + (records.map(ids => json.encode(Set.of(ids)).size) else 0)
}

fn Allow.allowance(self) -> Allowance? {
  match self {
    :number(bound) => :bound(bound)
    :list(extra) => :values(Frozen.of(Set.of(extra)))
    :text(_) | :boolean(_) => none
  }
}

// The scope has just the allowance and the records that were written.
pub spec fn Grant.is_written_as(self, scope: Scope) -> Bool {
  has_allowance = match @allow {
    none => scope.allow is none
    some(:number(bound)) => scope.allow is some(:bound(kept)) and kept == bound
    some(:list(extra)) => scope.allow is some(:values(kept))
      and every value: Value { kept.has(value) == extra.has(value) }
    some(:text(_) | :boolean(_)) => false
  }

  has_allowance and match @records {
    none => scope.records is none
    some(ids) => scope.records is some(kept) and every id: Slug { kept.has(id) == ids.has(id) }
  }
}

// Returns how far this waiver of a restriction goes, on a field of this kind.
pub fn Grant.scope(self, restriction: Restriction, kind: Kind) -> Scope {
  claim if succeeds { @is_written_as(result) }
  claim if @allow is none { succeeds }

  records = @records.map(ids => Frozen.of(Set.of(ids)))
  written = @allow else return Scope { records }
  allow = written.allowance() else fail wrong_kind()
  if not suits(allow, restriction, kind) { fail wrong_kind() }
  if not goes_beyond(allow, restriction) {
    fail error.new(422, "This allows nothing that the rule doesn't.", code: "not_looser")
  }

  Scope { allow, records }
}

fn wrong_kind() -> error.Error {
  error.new(422, "This allowance doesn't suit the rule or its field's kind.", code: "wrong_kind")
}

fn suits(allow: Allowance, restriction: Restriction, kind: Kind) -> Bool {
  match (allow, restriction) {
    (:bound(_), :min(_) | :max(_)) => kind is :integer | :decimal
    (:values(extra), :choices(_) | :fixed(_)) => extra.all(value => value.is_of(kind))
    else => false
  }
}

fn goes_beyond(allow: Allowance, restriction: Restriction) -> Bool {
  claim result == any value: Value {
    allow.permits(restriction, value) and not restriction.permits(value)
  }

  match allow {
    :bound(bound) => is_added(:number(bound), allow, restriction)
    :values(extra) => extra.any(value => is_added(value, allow, restriction))
  }
}

fn is_added(value: Value, allow: Allowance, restriction: Restriction) -> Bool {
  allow.permits(restriction, value) and not restriction.permits(value)
}
