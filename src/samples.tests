// Short ways to make rules in tests.
import ./rules { Field, Restriction, Rule }
import ./terms { Term, as_set }
import ./values { Value }

pub const area = Field { record_type: "room", name: "area" }

pub fn one_of(choices: [Value]) -> Restriction { :choices(Frozen.of(Set.of(choices))) }

// Returns group rules about one field, whose ids are "0", "1" and so on.
pub fn rules_of(restrictions: [Restriction]) -> List<Rule> {
  List.filled_by(restrictions.size, at => {
    Rule { id: "{at}", source: :group, field: area, restriction: restrictions[at] }
  })
}

pub fn terms_of(restrictions: [Restriction]) -> List<Term> { as_set(rules_of(restrictions)) }
