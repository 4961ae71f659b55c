// The terms and lemmas that the proofs of `on_field`, `on_field_in` and `in_hotel` use.
part of clashes

// These are all the rules that bind the hotel on this field, and no others.
spec fn are_binding(
  rules: [Rule],
  state: State,
  hotel_id: Str,
  placement: Placement,
  field: Field,
) -> Bool {
  every rule: Rule {
    is_among(rule, rules) == (state.binds(rule, hotel_id, placement) and rule.field == field)
  }
}

// The rules are the field's that come with the placement, with or without any that are lifted.
proof fn unmet_just_when_stuck(
  rules: [Rule],
  state: State,
  hotel_id: Str,
  placement: Placement,
  field: Field,
) {
  require are_about(rules, state, field), come_with(rules, placement)
  require every rule: Rule {
    if state.binds(rule, hotel_id, placement) and rule.field == field { is_among(rule, rules) }
  }

  claim are_unmet(rules, state, hotel_id) == cannot_comply(state, hotel_id, placement, field)
}

// These terms are what the hotel's waivers leave of these rules.
spec fn are_terms(terms: [Term], rules: [Rule], state: State, hotel_id: Str) -> Bool {
  (every term in terms {
    is_among(term.rule, rules)
      and not is_lifted(state.scope(hotel_id, term.rule.id), none)
      and identical(term.allow, allowance(state.scope(hotel_id, term.rule.id), none))
  })
    and every rule in rules {
      is_lifted(state.scope(hotel_id, rule.id), none) or has_term(rule, terms)
    }
}

proof fn impossible_just_when_unmet(terms: [Term], rules: [Rule], state: State, hotel_id: Str) {
  claim if are_terms(terms, rules, state, hotel_id) {
    is_impossible(terms) == are_unmet(rules, state, hotel_id)
  }
}

proof fn waivers_add_no_clash(rules: [Rule], state: State, hotel_id: Str) {
  require are_unmet(rules, state, hotel_id)
  claim cannot_be_met(rules)
}

// Without this rule, the rest can be met as they were set.
spec fn is_essential(dropped: Rule, rules: [Rule]) -> Bool {
  (every rule in rules { rule.id == dropped.id or rule.restriction is not :required })
    or any value: Value {
      every rule in rules { rule.id == dropped.id or rule.restriction.permits(value) }
    }
}

// Each of the field's rules is under its own source, and nothing else is there.
spec fn are_grouped(by_source: Map<Source, List<Rule>>, state: State, field: Field) -> Bool {
  every rule: Rule {
    (state.stores(rule) and rule.field == field)
      == (by_source.get(rule.source) is some(own) and is_among(rule, own))
  }
    and every source, own in by_source {
      every rule in own { rule.source == source }
    }
}

// Of the field's rules that come with this placement, these ids name just those that the hotel is
// let off altogether.
spec fn are_waived(
  waived: [Text],
  state: State,
  hotel_id: Str,
  placement: Placement,
  field: Field,
) -> Bool {
  every rule: Rule {
    if state.stores(rule) and rule.field == field and placement.inherits_from(rule.source) {
      waived.has(rule.id) == is_lifted(state.scope(hotel_id, rule.id), none)
    }
  }
}

// Any hotel with this placement and these whole waivers can comply.
spec fn is_clear(state: State, field: Field, placement: Placement, waived: [Text]) -> Bool {
  every id: Text {
    if are_waived(waived, state, id, placement, field) {
      not cannot_comply(state, id, placement, field)
    }
  }
}

proof fn alike_hotels_are_clear(
  state: State,
  field: Field,
  id: Str,
  placement: Placement,
  waived: [Text],
) {
  require are_waived(waived, state, id, placement, field),
    not cannot_comply(state, id, placement, field)
  require every rule: Rule {
    if state.binds(rule, id, placement) and rule.field == field {
      allowance(state.scope(id, rule.id), none) is none
    }
  }

  claim is_clear(state, field, placement, waived)
}
