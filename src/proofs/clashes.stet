// The terms and lemmas that the two searches' proofs use.
part of clashes

// These are all the rules that bind the hotel on this field, and no others.
spec fn are_binding(
  rules: [Rule],
  state: State,
  hotel_id: Str,
  placement: Placement,
  field: Field,
) -> Bool {
  every rule: Rule {
    is_among(rule, rules) == (state.binds(rule, hotel_id, placement) and rule.field == field)
  }
}

// Each of the field's rules is under its own source, and nothing else is there.
spec fn are_grouped(by_source: Map<Source, List<Rule>>, state: State, field: Field) -> Bool {
  every rule: Rule {
    (state.stores(rule) and rule.field == field)
      == (by_source.get(rule.source) is some(own) and is_among(rule, own))
  }
    and every source, own in by_source {
      every rule in own { rule.source == source }
    }
}

// Of the field's rules that come with this placement, these ids name just those that the hotel is
// let off altogether.
spec fn are_waived(
  waived: [Text],
  state: State,
  hotel_id: Str,
  placement: Placement,
  field: Field,
) -> Bool {
  every rule: Rule {
    if state.stores(rule) and rule.field == field and placement.inherits_from(rule.source) {
      waived.has(rule.id) == is_lifted(state.scope(hotel_id, rule.id), none)
    }
  }
}

// Any hotel with this placement and these whole waivers can comply.
spec fn is_clear(state: State, field: Field, placement: Placement, waived: [Text]) -> Bool {
  every id: Text {
    if are_waived(waived, state, id, placement, field) {
      not cannot_comply(state, id, placement, field)
    }
  }
}
