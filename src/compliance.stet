// Checks a record against the rules for its type.
import ./combination { is_impossible }
import ./inheritance { Waived, has_term }
import ./names { Slug }
import ./rules { Rule, is_among }
import ./scopes { Scope, allowance, forbids, requires, term_for }
import ./terms { Term, as_set }
import ./values { Value }

// A room, an amenity or the like, with its values by field.
pub data Record { values: Map<Slug, Value> }

// What it counts for in its hotel's quota.
pub fn Record.weight(self) -> Int {
  @values.map((name, value) => name.size + value.weight()).sum()
}

// Under this id, it leaves out a required field, or has a value there that neither the rule nor its
// waiver allows.
pub spec fn Record.breaks(self, id: Str, rule: Rule, waiver: Scope?) -> Bool {
  match @values.get(rule.field.name) {
    some(value) => forbids(rule.restriction, waiver, id, value)
    none => requires(rule.restriction, waiver, id)
  }
}

pub fn Record.broken_terms(self, id: Str, binding: [Rule], waived: Waived) -> List<Term> {
  // Every rule that the record breaks is named, and no other. Each has the allowance that fell
  // short.
  claim every rule in binding {
    if @breaks(id, rule, waived.get(rule.id)) { has_term(rule, result) }
  }

  claim every term in result {
    is_among(term.rule, binding)
      and @breaks(id, term.rule, waived.get(term.rule.id))
      and identical(term.allow, allowance(waived.get(term.rule.id), id))
  }

  binding.filter_map(rule => {
    if @meets(rule) { return none }
    term = try term_for(rule, waived.get(rule.id), id)
    if @values.get(rule.field.name) is some(value) and term.permits(value) { none } else { term }
  })
}

fn Record.meets(self, rule: Rule) -> Bool {
  match @values.get(rule.field.name) {
    some(value) => rule.restriction.permits(value)
    none => rule.restriction is not :required
  }
}

// A clash is never a false alarm: no record at all could pass the rules that it names.
pub proof fn no_record_passes_a_clash(record: Record, id: Text, clashing: [Rule], name: Slug) {
  require is_impossible(as_set(clashing)), every rule in clashing { rule.field.name == name }

  claim not record.broken_terms(id, clashing, Map()).is_empty()
}
