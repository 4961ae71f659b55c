// Checks a record against the rules for its type.
import ./combination { is_impossible }
import ./names { Slug }
import ./rules { Rule }
import ./values { Value }

// A room, an amenity or the like, with its values by field.
pub data Record { values: Map<Slug, Value> }

pub fn Record.broken_rules(self, binding: [Rule]) -> List<Rule> {
  // Every rule that the record breaks is named, and no other.
  claim every rule in binding {
    @meets(rule) or any named in result { identical(named, rule) }
  }

  claim every named in result {
    not @meets(named) and any rule in binding { identical(named, rule) }
  }

  binding.filter(rule => not @meets(rule))
}

fn Record.meets(self, rule: Rule) -> Bool {
  match @values.get(rule.field.name) {
    some(value) => rule.restriction.permits(value)
    none => rule.restriction is not :required
  }
}

// A clash is never a false alarm: no record at all could pass the rules that it names.
pub proof fn no_record_passes_a_clash(record: Record, clashing: [Rule], name: Slug) {
  require is_impossible(clashing), every rule in clashing { rule.field.name == name }

  claim not record.broken_rules(clashing).is_empty()
}
