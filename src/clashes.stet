// Finds the hotels that have a required field with no possible value.
part proofs/clashes

import ./combination { clashing_terms, is_clash, is_impossible }
import ./inheritance { Placement, in_force }
import ./rules { Field, Rule, Source, is_among }
import ./state { State }
import ./terms { Term, as_set }
import ./values { Value }

// Rules about one field that can't all be met, and the hotels that they bind.
pub data Clash { rules: List<Rule>, hotels: List<Text> }

// A search looks for no more clashes once it has more than this, since other writers are waiting.
pub const max_reported = 20

// With this placement, the hotel has to give the field a value, and there's none that it can give.
pub spec fn cannot_comply(state: State, hotel_id: Str, placement: Placement, field: Field) -> Bool {
  (any rule: Rule {
    state.binds(rule, hotel_id, placement) and rule.field == field and rule.restriction is :required
  })
    and every value: Value {
      any rule: Rule {
        state.binds(rule, hotel_id, placement)
          and rule.field == field
          and not rule.restriction.permits(value)
      }
    }
}

// The same, for a hotel where it's placed today.
pub spec fn is_stuck(state: State, hotel_id: Str, field: Field) -> Bool {
  state.hotels.row(hotel_id) is some(hotel)
    and cannot_comply(state, hotel_id, hotel.placement, field)
}

// These rules about the field all bind the hotel, and they can't all be met.
spec fn Clash.is_real(
  self,
  state: State,
  hotel_id: Str,
  placement: Placement,
  field: Field,
) -> Bool {
  is_impossible(as_set(@rules)) and every rule in @rules {
    state.binds(rule, hotel_id, placement) and rule.field == field
  }
}

// It names some hotels, and it's a real clash in each of them.
spec fn Clash.is_real_in_its_hotels(self, state: State, field: Field) -> Bool {
  not @hotels.is_empty() and every id in @hotels {
    state.hotels.row(id) is some(hotel) and @is_real(state, id, hotel.placement, field)
  }
}

// The hotel is bound by every one of these rules.
spec fn is_bound_by(state: State, hotel_id: Str, rules: [Rule]) -> Bool {
  state.hotels.row(hotel_id) is some(hotel)
    and every rule in rules { state.binds(rule, hotel_id, hotel.placement) }
}

// If the terms clash, returns just enough of their rules to show it.
pub fn clashing_rules(terms: [Term]) -> List<Rule>? {
  (try clashing_terms(terms)).map(term => term.rule)
}

// Looks at one field in every hotel.
pub fn on_field(state: State, field: Field) -> List<Clash> {
  // No hotel is missed, and there's no false alarm.
  claim result.is_empty() == every id: Text { not is_stuck(state, id, field) }
  claim every clash in result { clash.is_real_in_its_hotels(state, field) }

  // A clash names every hotel that has it, so it's gone once those are let off.
  claim every clash in result {
    every id: Text { clash.hotels.has(id) == is_bound_by(state, id, clash.rules) }
  }

  // Unless the search was cut short, every such hotel is named.
  claim result.size > max_reported or every id: Text {
    if is_stuck(state, id, field) {
      any clash in result { clash.hotels.has(id) }
    }
  }

  clashing_sets(state, field).map(rules => Clash { rules, hotels: hotels_bound_by(state, rules) })
}

// Returns the rules of each clash. A hotel that has one of them already isn't searched for another.
fn clashing_sets(state: State, field: Field) -> List<List<Rule>> {
  claim every rules in result { clash_somewhere(rules, state, field) }
  claim result.size > max_reported or every id: Text {
    if is_stuck(state, id, field) {
      any rules in result { is_bound_by(state, id, rules) }
    }
  }

  by_source = state.rules_on(field).group_by(rule => rule.source)
  prove are_grouped(by_source, state, field)
  contested = contested_placements(state, field, by_source)

  // Hotels with the same placement and waivers have the same rules, so one stands for them all.
  var found = List<List<Rule>>(), cleared = Set<(Placement, List<Text>)>()
  for row in state.hotels.all() {
    invariant every named in found { clash_somewhere(named, state, field) }
    invariant every other: Text {
      if is_stuck(state, other, field) and _rest.rows_left().get(other) is none {
        any named in found { is_bound_by(state, other, named) }
      }
    }

    invariant every seen in cleared { is_clear(state, field, seen.0, seen.1) }

    (id, placement) = (row.key(), row.value().placement)
    if not contested.has(placement) { continue }
    if found.any(named => all_apply(state, named, id, placement)) { continue }

    rules = inherited(by_source, placement)
    waived = state.waived_among(id, rules)
    prove are_waived(waived, state, id, placement, field)
    situation = (placement, copy waived)
    if cleared.has(situation) { continue }

    binding = in_force(rules, placement, waived)
    proof impossible_just_when_stuck(binding, state, id, placement, field)
    if clashing_rules(as_set(binding)) is some(named) {
      prove is_bound_by(state, id, named)
      found.push(named)
      if found.size > max_reported { break }
    } else {
      proof alike_hotels_are_clear(state, field, id, placement, waived)
      cleared.add(situation)
    }
  }

  found
}

fn inherited(by_source: Map<Source, List<Rule>>, placement: Placement) -> List<Rule> {
  claim every rule: Rule {
    is_among(rule, result) == any source: Source {
      placement.inherits_from(source) and by_source.get(source) is some(own) and is_among(rule, own)
    }
  }

  placement.sources().flat_map(source => by_source.get(source) else [])
}

// Returns the hotels' placements whose rules clash before any waiver. A waiver only takes a rule
// away, so the other hotels can comply, however many waivers they have.
fn contested_placements(
  state: State,
  field: Field,
  by_source: Map<Source, List<Rule>>,
) -> Set<Placement> {
  claim if are_grouped(by_source, state, field) {
    every id: Text {
      if state.hotels.row(id) is some(hotel) and cannot_comply(state, id, hotel.placement, field) {
        result.has(hotel.placement)
      }
    }
  }

  var seen = Set<Placement>(), contested = Set<Placement>()
  for row in state.hotels.all() {
    invariant if are_grouped(by_source, state, field) {
      every placement in seen {
        contested.has(placement)
          or every id: Text { not cannot_comply(state, id, placement, field) }
      }
    }

    invariant every id: Text {
      if state.hotels.row(id) is some(hotel) and _rest.rows_left().get(id) is none {
        seen.has(hotel.placement)
      }
    }

    placement = row.value().placement
    if seen.has(placement) { continue }
    seen.add(placement)
    if is_clash(as_set(inherited(by_source, placement))) { contested.add(placement) }
  }

  contested
}

fn hotels_bound_by(state: State, rules: [Rule]) -> List<Text> {
  claim if every rule in rules { state.stores(rule) } {
    every id: Text { result.has(id) == is_bound_by(state, id, rules) }
  }

  var bound = List<Text>()
  for row in state.hotels.all() {
    invariant if every rule in rules { state.stores(rule) } {
      every id: Text {
        bound.has(id) == (is_bound_by(state, id, rules) and _rest.rows_left().get(id) is none)
      }
    }

    if all_apply(state, rules, row.key(), row.value().placement) { bound.push(row.key()) }
  }

  bound
}

// Returns whether the hotel inherits each of these rules, and is let off none.
fn all_apply(state: State, rules: [Rule], hotel_id: Str, placement: Placement) -> Bool {
  sources = placement.sources()
  rules.all(rule => sources.has(rule.source))
    and not rules.any(rule => state.waivers.has((hotel_id, rule.id)))
}

// Looks at every field of one hotel, as it would be if it had this placement.
pub fn in_hotel(state: State, id: Str, placement: Placement) -> List<Clash> {
  claim result.is_empty() == every field: Field { not cannot_comply(state, id, placement, field) }
  claim every clash in result {
    clash.hotels == [Text(id)] and any field: Field { clash.is_real(state, id, placement, field) }
  }

  claim result.size > max_reported or every field: Field {
    if cannot_comply(state, id, placement, field) {
      any clash in result { clash.is_real(state, id, placement, field) }
    }
  }

  by_field = state.binding_rules(id, placement).group_by(rule => rule.field)
  prove every field: Field {
    if cannot_comply(state, id, placement, field) { by_field.has(field) }
  }

  prove every field, binding in by_field { are_binding(binding, state, id, placement, field) }
  var found = List<Clash>()
  for field, binding in by_field {
    invariant found.is_empty() or any other: Field { cannot_comply(state, id, placement, other) }
    invariant every clash in found {
      clash.hotels == [Text(id)] and any other: Field { clash.is_real(state, id, placement, other) }
    }

    invariant every other: Field {
      if cannot_comply(state, id, placement, other) and not _rest.has(other) {
        any clash in found { clash.is_real(state, id, placement, other) }
      }
    }

    proof impossible_just_when_stuck(binding, state, id, placement, field)
    found.push(Clash { rules: clashing_rules(as_set(binding)) else continue, hotels: [id] })
    if found.size > max_reported { break }
  }

  found
}
