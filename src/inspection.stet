// Decides which of a hotel's records would fail if it had another placement, and why.
import ./compliance { Record }
import ./inheritance { Placement, Waived }
import ./rules { Rule, is_among }
import ./scopes { Scope, allowance }
import ./state { State }
import ./terms { Allowance, Term }

pub data Violation { field: Text, rule: Text, allow: Allowance? }
pub data Failure { record_type: Text, id: Text, fails_today: Bool, violations: List<Violation> }

// The rules that bind one hotel, by record type, and its waivers of those.
type Standard { rules: Map<Text, List<Rule>>, waived: Waived }

pub type Inspection { current: Standard, proposed: Standard }

pub fn Inspection.new(
  state: State,
  hotel_id: Str,
  today: Placement,
  proposed: Placement,
) -> Inspection {
  Inspection {
    current: standard_for(state, hotel_id, today),
    proposed: standard_for(state, hotel_id, proposed),
  }
}

fn standard_for(state: State, hotel_id: Str, placement: Placement) -> Standard {
  claim every record_type: Text, rule: Rule {
    is_among(rule, result.rules.get(record_type) else [])
      == (state.binds(rule, hotel_id, placement) and rule.field.record_type == record_type)
  }

  claim every rule: Rule {
    if state.binds(rule, hotel_id, placement) {
      identical(result.waived.get(rule.id), state.scope(hotel_id, rule.id))
    }
  }

  binding = state.binding_rules(hotel_id, placement)
  Standard {
    rules: binding.group_by(rule => Text(rule.field.record_type)),
    waived: state.waived_among(hotel_id, binding),
  }
}

spec fn Standard.is_broken_by(self, record_type: Str, id: Str, record: Record) -> Bool {
  any rule in (@rules.get(record_type) else []) { record.breaks(id, rule, @waived.get(rule.id)) }
}

fn Standard.broken_by(self, record_type: Str, id: Str, record: Record) -> List<Term> {
  record.broken_terms(id, @rules.get(record_type) else [], @waived)
}

// Returns none for a record that meets the proposed rules.
pub fn Inspection.failure(self, record_type: Str, id: Str, record: Record) -> Failure? {
  claim (result is not none) == @proposed.is_broken_by(record_type, id, record)
  claim if result is some(found) {
    found.record_type == record_type
      and found.id == id
      and found.fails_today == @current.is_broken_by(record_type, id, record)
  }

  claim if result is some(found) {
    every violation: Violation {
      found.violations.has(violation) == any rule in (@proposed.rules.get(record_type) else []) {
        violation.shows(id, record, rule, @proposed.waived.get(rule.id))
      }
    }
  }

  broken = @proposed.broken_by(record_type, id, record)
  if broken.is_empty() { return none }

  Failure {
    record_type,
    id,
    fails_today: not @current.broken_by(record_type, id, record).is_empty(),
    violations: broken.map(term => {
      Violation { field: term.rule.field.name, rule: term.rule.id, allow: term.allow }
    }),
  }
}

// The record breaks this rule, and the violation names it, with any allowance that covers the
// record.
spec fn Violation.shows(self, id: Str, record: Record, rule: Rule, waiver: Scope?) -> Bool {
  record.breaks(id, rule, waiver)
    and @rule == rule.id
    and @field == rule.field.name
    and @allow == allowance(waiver, id)
}

// A record is reported exactly when it would break a rule that would bind its hotel. The report has
// just those rules, and says whether it fails today too.
pub fn reports_just_what_fails(
  state: State,
  hotel_id: Str,
  today: Placement,
  proposed: Placement,
  record_type: Str,
  id: Str,
  record: Record,
) -> ProofOnly<Bool> {
  claim result

  spec fails_today = any rule: Rule {
    state.binds(rule, hotel_id, today)
      and rule.field.record_type == record_type
      and record.breaks(id, rule, state.scope(hotel_id, rule.id))
  }

  spec would_fail = any rule: Rule {
    state.binds(rule, hotel_id, proposed)
      and rule.field.record_type == record_type
      and record.breaks(id, rule, state.scope(hotel_id, rule.id))
  }

  failure = Inspection.new(state, hotel_id, today, proposed).failure(record_type, id, record)
    else return proof_only(not would_fail)

  spec names_its_rules = every violation: Violation {
    failure.violations.has(violation) == any rule: Rule {
      state.binds(rule, hotel_id, proposed)
        and rule.field.record_type == record_type
        and violation.shows(id, record, rule, state.scope(hotel_id, rule.id))
    }
  }

  proof_only(
    would_fail
      and names_its_rules
      and failure.fails_today == fails_today
      and failure.record_type == record_type
      and failure.id == id
  )
}
