// Checks a record against the rules for its type.
import ./combination { is_impossible }
import ./names { Slug }
import ./rules { Rule, is_among }
import ./terms { as_set }
import ./values { Value }

// A room, an amenity or the like, with its values by field.
pub data Record { values: Map<Slug, Value> }

// What it counts for in its hotel's quota.
pub fn Record.weight(self) -> Int {
  @values.map((name, value) => name.size + value.weight()).sum()
}

// It leaves out a required field, or has a value there that the rule doesn't allow.
pub spec fn Record.breaks(self, rule: Rule) -> Bool {
  (rule.restriction is :required and not @values.has(rule.field.name))
    or (@values.get(rule.field.name) is some(value) and not rule.restriction.permits(value))
}

pub fn Record.broken_rules(self, binding: [Rule]) -> List<Rule> {
  // Every rule that the record breaks is named, and no other.
  claim every rule: Rule {
    is_among(rule, result) == (is_among(rule, binding) and @breaks(rule))
  }

  binding.filter(rule => not @meets(rule))
}

fn Record.meets(self, rule: Rule) -> Bool {
  match @values.get(rule.field.name) {
    some(value) => rule.restriction.permits(value)
    none => rule.restriction is not :required
  }
}

// A clash is never a false alarm: no record at all could pass the rules that it names.
pub proof fn no_record_passes_a_clash(record: Record, clashing: [Rule], name: Slug) {
  require is_impossible(as_set(clashing)), every rule in clashing { rule.field.name == name }

  claim not record.broken_rules(clashing).is_empty()
}
