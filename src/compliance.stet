// Checks a record against the rules for its type.
import ./combination { cannot_be_met }
import ./inheritance { Waived, has_term }
import ./names { Slug }
import ./rules { Rule, is_among }
import ./scopes { Scope, allowance, forbids, requires, term_for }
import ./terms { Term }
import ./values { Value }

// A room, an amenity or the like, with its values by field.
pub data Record { values: Map<Slug, Value> }

// Under this id, it leaves out a required field, or has a value there that neither the rule nor its
// waiver allows.
pub spec fn Record.breaks(self, id: Str, rule: Rule, waiver: Scope?) -> Bool {
  match @values.get(rule.field.name) {
    some(value) => forbids(rule.restriction, waiver, id, value)
    none => requires(rule.restriction, waiver, id)
  }
}

pub fn Record.broken_terms(self, id: Str, binding: [Rule], waived: Waived) -> List<Term> {
  // Every rule that the record breaks is named, and no other. Each has the allowance that fell
  // short.
  claim every rule in binding {
    if @breaks(id, rule, waived.get(rule.id)) { has_term(rule, result) }
  }

  claim every term in result {
    is_among(term.rule, binding)
      and @breaks(id, term.rule, waived.get(term.rule.id))
      and identical(term.allow, allowance(waived.get(term.rule.id), id))
  }

  binding.filter_map(rule => {
    if @meets(rule) { return none }
    term = try term_for(rule, waived.get(rule.id), id)
    if @values.get(rule.field.name) is some(value) and term.permits(value) { none } else { term }
  })
}

// Under this id, it breaks the rule as it's set, and meets it with this waiver.
pub fn Record.needs(self, id: Str, rule: Rule, waiver: Scope) -> Bool {
  claim result == (@breaks(id, rule, none) and not @breaks(id, rule, waiver))

  if not waiver.covers(id) or @meets(rule) { return false }
  allow = waiver.allow else return true
  @values.get(rule.field.name) is some(value) and allow.permits(rule.restriction, value)
}

fn Record.meets(self, rule: Rule) -> Bool {
  match @values.get(rule.field.name) {
    some(value) => rule.restriction.permits(value)
    none => rule.restriction is not :required
  }
}

// A clash is never a false alarm: no record at all could pass the rules that it names, as they were
// set.
pub proof fn no_record_passes_a_clash(record: Record, id: Text, clashing: [Rule], name: Slug) {
  require cannot_be_met(clashing), every rule in clashing { rule.field.name == name }

  claim not record.broken_terms(id, clashing, Map()).is_empty()
}

// Whatever its waivers say, a record breaks no rule that it would meet without them.
pub proof fn waivers_do_no_harm(record: Record, id: Text, binding: [Rule], waived: Waived) {
  claim every term in record.broken_terms(id, binding, waived) {
    has_term(term.rule, record.broken_terms(id, binding, Map()))
  }
}

// A count of 0 is safe to act on: ending a waiver makes a record break no further rule, unless the
// record needs that waiver.
pub proof fn revoking_harms_only_what_needs_it(
  record: Record,
  id: Text,
  binding: [Rule],
  before: Waived,
  after: Waived,
  ended: Text,
) {
  require every other: Text {
    other == ended or identical(after.get(other), before.get(other))
  }

  require not after.has(ended)

  claim every term in record.broken_terms(id, binding, after) {
    has_term(term.rule, record.broken_terms(id, binding, before))
      or (term.rule.id == ended
        and before.get(ended) is some(scope)
        and record.needs(id, term.rule, scope))
  }
}

// A record gets past a rule that it would break only by a waiver of that very rule, which doesn't
// leave it out, and whose allowance, if it has one, has the record's value.
pub proof fn waivers_go_no_further(
  record: Record,
  id: Slug,
  binding: [Rule],
  waived: Waived,
  rule: Rule,
) {
  claim if has_term(rule, record.broken_terms(id, binding, Map()))
      and not has_term(rule, record.broken_terms(id, binding, waived)) {
    waived.get(rule.id) is some(scope)
      and (if scope.records is some(named) { named.has(id) })
      and match (scope.allow, record.values.get(rule.field.name)) {
        (none, _) => true
        (some(:values(extra)), some(value)) => extra.has(value)
        (some(:bound(bound)), some(:number(number))) => (rule.restriction is :min(_)
            and number >= bound)
          or (rule.restriction is :max(_) and number <= bound)
        else => false
      }
  }
}
