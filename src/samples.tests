// Short ways to make rules in tests.
import ./rules { Restriction, Rule }
import ./values { Value }

pub fn one_of(choices: [Value]) -> Restriction { :choices(Frozen.of(Set.of(choices))) }

// Returns group rules about one field, whose ids are "0", "1" and so on.
pub fn rules_of(restrictions: [Restriction]) -> List<Rule> {
  List.filled_by(restrictions.size, at => {
    Rule {
      id: "{at}",
      source: :group,
      record_type: "room",
      field: "area",
      restriction: restrictions[at],
    }
  })
}
