// Which rules bind a hotel.
import ./names { Slug }
import ./rules { Rule, Source, is_among }
import ./terms { all_permit, as_set, is_required }
import ./values { Value }

// Where a hotel sits in the group. It has no chain while it's unbranded.
pub data Placement { chain: Slug?, country: Slug }

pub spec fn Placement.inherits_from(self, source: Source) -> Bool {
  match source {
    :group => true
    :chain(id) => @chain == id
    :country(id) => @country == id
  }
}

// Returns whose rules a hotel inherits, with the group first.
pub fn Placement.sources(self) -> List<Source> {
  claim every source: Source { result.has(source) == @inherits_from(source) }

  match @chain {
    some(chain) => [:group, :chain(chain), :country(@country)]
    none => [:group, :country(@country)]
  }
}

// Returns those of `rules` that bind a hotel which has waivers for the ids in `waived`.
pub fn in_force(rules: [Rule], placement: Placement, waived: [Text]) -> List<Rule> {
  claim every rule: Rule {
    is_among(rule, result)
      == (is_among(rule, rules)
        and placement.inherits_from(rule.source)
        and not waived.has(rule.id))
  }

  sources = placement.sources()
  rules.filter(rule => sources.has(rule.source) and not waived.has(rule.id))
}

// Whatever chains and countries demand, and whichever of their rules are waived, a hotel is allowed
// nothing that a group rule forbids, unless that very rule is waived.
pub proof fn only_narrows(rules: [Rule], placement: Placement, waived: [Text], value: Value) {
  claim every rule in rules {
    if rule.source is :group and not waived.has(rule.id) {
      (rule.restriction.permits(value)
          or not all_permit(as_set(in_force(rules, placement, waived)), value))
        and (rule.restriction is not :required
          or is_required(as_set(in_force(rules, placement, waived))))
    }
  }
}

// With no waivers, a hotel is bound by every rule of its own sources, and by no other.
pub proof fn inherits_just_its_own(rules: [Rule], placement: Placement, rule: Rule) {
  claim is_among(rule, in_force(rules, placement, []))
    == (is_among(rule, rules) and placement.sources().has(rule.source))
}

// One more waiver takes away the rule that it names, and leaves every other as it was.
pub proof fn waiver_lifts_only_its_rule(
  rules: [Rule],
  placement: Placement,
  before: [Text],
  after: [Text],
  named: Text,
  rule: Rule,
) {
  require every id: Text { after.has(id) == (before.has(id) or id == named) }

  claim is_among(rule, in_force(rules, placement, after))
    == (is_among(rule, in_force(rules, placement, before)) and rule.id != named)
}
