// Decides which of a hotel's records would fail if it had another placement, and why.
import json { Json }
import ./compliance { Record }
import ./inheritance { Placement }
import ./rules { Rule, is_among }
import ./state { State }

pub data Violation { field: Text, rule: Text }
pub data Failure { record_type: Text, id: Text, fails_today: Bool, violations: List<Violation> }
pub Failure is Json { record_type as "type" }

// The rules that bind one hotel, by record type.
pub type Inspection { current: Map<Text, List<Rule>>, proposed: Map<Text, List<Rule>> }

pub fn Inspection.new(
  state: State,
  hotel_id: Str,
  today: Placement,
  proposed: Placement,
) -> Inspection {
  Inspection {
    current: rules_by_type(state, hotel_id, today),
    proposed: rules_by_type(state, hotel_id, proposed),
  }
}

fn rules_by_type(state: State, hotel_id: Str, placement: Placement) -> Map<Text, List<Rule>> {
  claim every record_type: Text, rule: Rule {
    is_among(rule, result.get(record_type) else [])
      == (state.binds(rule, hotel_id, placement) and rule.field.record_type == record_type)
  }

  state.binding_rules(hotel_id, placement).group_by(rule => Text(rule.field.record_type))
}

// Returns none for a record that meets the proposed rules.
pub fn Inspection.failure(self, record_type: Str, id: Str, record: Record) -> Failure? {
  claim (result is not none)
    == any rule in (@proposed.get(record_type) else []) { record.breaks(rule) }
  claim if result is some(found) {
    found.record_type == record_type
      and found.id == id
      and found.fails_today
        == any rule in (@current.get(record_type) else []) { record.breaks(rule) }
  }

  claim if result is some(found) {
    every violation: Violation {
      found.violations.has(violation) == any rule in (@proposed.get(record_type) else []) {
        record.breaks(rule) and violation.rule == rule.id and violation.field == rule.field.name
      }
    }
  }

  broken = record.broken_rules(@proposed.get(record_type) else [])
  if broken.is_empty() { return none }

  Failure {
    record_type,
    id,
    fails_today: not record.broken_rules(@current.get(record_type) else []).is_empty(),
    violations: broken.map(rule => Violation { field: rule.field.name, rule: rule.id }),
  }
}

// A record is reported exactly when it would break a rule that would bind its hotel. The report has
// just those rules, and says whether it fails today too.
pub fn reports_just_what_fails(
  state: State,
  hotel_id: Str,
  today: Placement,
  proposed: Placement,
  record_type: Str,
  id: Str,
  record: Record,
) -> ProofOnly<Bool> {
  claim result

  spec fails_today = any rule: Rule {
    state.binds(rule, hotel_id, today) and is_broken(rule, record_type, record)
  }

  spec would_fail = any rule: Rule {
    state.binds(rule, hotel_id, proposed) and is_broken(rule, record_type, record)
  }

  failure = Inspection.new(state, hotel_id, today, proposed).failure(record_type, id, record)
    else return proof_only(not would_fail)

  spec names_its_rules = every violation: Violation {
    failure.violations.has(violation) == any rule: Rule {
      state.binds(rule, hotel_id, proposed)
        and is_broken(rule, record_type, record)
        and violation.rule == rule.id
        and violation.field == rule.field.name
    }
  }

  proof_only(
    would_fail
      and names_its_rules
      and failure.fails_today == fails_today
      and failure.record_type == record_type
      and failure.id == id
  )
}

spec fn is_broken(rule: Rule, record_type: Str, record: Record) -> Bool {
  rule.field.record_type == record_type and record.breaks(rule)
}
