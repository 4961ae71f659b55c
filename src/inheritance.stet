// Which rules bind a hotel.
import ./names { Slug }
import ./rules { Rule, Source, is_among }
import ./scopes { Scope, allowance, forbids, is_lifted, requires, term_for }
import ./terms { Term, all_permit, is_required }
import ./values { Value }

// Where a hotel sits in the group. It has no chain while it's unbranded.
pub data Placement { chain: Slug?, country: Slug }

pub spec fn Placement.inherits_from(self, source: Source) -> Bool {
  match source {
    :group => true
    :chain(id) => @chain == id
    :country(id) => @country == id
  }
}

// Returns whose rules a hotel inherits, with the group first.
pub fn Placement.sources(self) -> List<Source> {
  claim every source: Source { result.has(source) == @inherits_from(source) }

  match @chain {
    some(chain) => [:group, :chain(chain), :country(@country)]
    none => [:group, :country(@country)]
  }
}

// The scopes of one hotel's waivers, by their rules' ids.
pub type Waived = Map<Text, Scope>

// Returns those of `rules` that bind one of a hotel's records, each with its allowance.
pub fn in_force(rules: [Rule], placement: Placement, waived: Waived, record: Str?) -> List<Term> {
  claim every term in result {
    is_among(term.rule, rules)
      and placement.inherits_from(term.rule.source)
      and not is_lifted(waived.get(term.rule.id), record)
      and identical(term.allow, allowance(waived.get(term.rule.id), record))
  }

  claim every rule in rules {
    if placement.inherits_from(rule.source) and not is_lifted(waived.get(rule.id), record) {
      has_term(rule, result)
    }
  }

  sources = placement.sources()
  rules.filter_map(rule => {
    if sources.has(rule.source) { term_for(rule, waived.get(rule.id), record) } else { none }
  })
}

pub spec fn has_term(rule: Rule, terms: [Term]) -> Bool {
  any term in terms { identical(term.rule, rule) }
}

// Whatever chains and countries demand, and whichever of their rules are waived, a record is
// allowed nothing that a group rule forbids, unless that very rule's waiver allows it.
pub proof fn only_narrows(
  rules: [Rule],
  placement: Placement,
  waived: Waived,
  record: Str?,
  value: Value,
) {
  claim every rule in rules {
    if rule.source is :group and forbids(rule.restriction, waived.get(rule.id), record, value) {
      not all_permit(in_force(rules, placement, waived, record), value)
    }
  }

  claim every rule in rules {
    if rule.source is :group and requires(rule.restriction, waived.get(rule.id), record) {
      is_required(in_force(rules, placement, waived, record))
    }
  }
}

// With no waivers, a hotel is bound in full by every rule of its own sources, and by no other.
pub proof fn inherits_just_its_own(rules: [Rule], placement: Placement, record: Str?, rule: Rule) {
  claim has_term(rule, in_force(rules, placement, Map(), record))
    == (is_among(rule, rules) and placement.sources().has(rule.source))
  claim every term in in_force(rules, placement, Map(), record) { term.allow is none }
}

// One more waiver leaves every other rule as it was, and its own too for a record that it doesn't
// cover. It takes its rule away just if it has no allowance.
pub proof fn waiver_lifts_only_its_rule(
  rules: [Rule],
  placement: Placement,
  before: Waived,
  after: Waived,
  named: Text,
  scope: Scope,
  record: Str?,
  rule: Rule,
) {
  require rule.id != named or not before.has(named)
  require every id: Text {
    identical(after.get(id), if id == named { some(scope) } else { before.get(id) })
  }

  spec is_waived = rule.id == named and scope.covers(record)
  claim has_term(rule, in_force(rules, placement, after, record))
    == (has_term(rule, in_force(rules, placement, before, record))
      and not (is_waived and scope.allow is none))
  claim every term in in_force(rules, placement, after, record) {
    if term.rule.id == rule.id {
      identical(
        term.allow,
        if is_waived { scope.allow } else { allowance(before.get(rule.id), record) },
      )
    }
  }
}
