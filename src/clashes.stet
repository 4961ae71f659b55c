// Finds the hotels that have a required field with no possible value.
part proofs/clashes

import ./combination { cannot_be_met, clash_as_set, clashing_terms, is_clash, is_impossible }
import ./inheritance { Placement, Waived, has_term, in_force }
import ./rules { Field, Rule, Source, is_among }
import ./scopes { allowance, forbids, is_lifted, requires }
import ./state { State }
import ./terms { Term }
import ./values { Value }

// Rules about one field that can't all be met, as they were set, and the hotels where that's so.
pub data Clash { rules: List<Rule>, hotels: List<Text> }

// A search looks for no more clashes once it has more than this, since other writers are waiting.
pub const max_reported = 20

// With this placement, the hotel has to give the field a value, and there's none that it can give.
// That's for a record that no waiver names, since any other has at least as much room.
pub spec fn cannot_comply(state: State, hotel_id: Str, placement: Placement, field: Field) -> Bool {
  (any rule: Rule {
    state.binds(rule, hotel_id, placement) and rule.field == field and rule.restriction is :required
  })
    and every value: Value {
      any rule: Rule {
        state.binds(rule, hotel_id, placement)
          and rule.field == field
          and forbids(rule.restriction, state.scope(hotel_id, rule.id), none, value)
      }
    }
}

// The same, for a hotel where it's placed today.
pub spec fn is_stuck(state: State, hotel_id: Str, field: Field) -> Bool {
  state.hotels.row(hotel_id) is some(hotel)
    and cannot_comply(state, hotel_id, hotel.placement, field)
}

// If a hotel can comply, then under any id a record may leave the field out, or has a value to give
// it.
pub proof fn named_records_can_comply(
  state: State,
  hotel_id: Text,
  placement: Placement,
  field: Field,
  record: Text,
) {
  require not cannot_comply(state, hotel_id, placement, field)

  claim (every rule: Rule {
    if state.stores(rule) and placement.inherits_from(rule.source) and rule.field == field {
      not requires(rule.restriction, state.scope(hotel_id, rule.id), record)
    }
  })
    or any value: Value {
      every rule: Rule {
        if state.stores(rule) and placement.inherits_from(rule.source) and rule.field == field {
          not forbids(rule.restriction, state.scope(hotel_id, rule.id), record, value)
        }
      }
    }
}

// These rules can't all be met, given the hotel's waivers.
spec fn are_unmet(rules: [Rule], state: State, hotel_id: Str) -> Bool {
  (any rule in rules {
    requires(rule.restriction, state.scope(hotel_id, rule.id), none)
  })
    and every value: Value {
      any rule in rules {
        forbids(rule.restriction, state.scope(hotel_id, rule.id), none, value)
      }
    }
}

spec fn come_with(rules: [Rule], placement: Placement) -> Bool {
  every rule in rules { placement.inherits_from(rule.source) }
}

// With this placement, the hotel inherits these rules and can't meet them.
spec fn clash_at(rules: [Rule], state: State, hotel_id: Str, placement: Placement) -> Bool {
  come_with(rules, placement) and are_unmet(rules, state, hotel_id)
}

// The same, for a hotel where it's placed today.
spec fn has_clash(state: State, hotel_id: Str, rules: [Rule]) -> Bool {
  state.hotels.row(hotel_id) is some(hotel) and clash_at(rules, state, hotel_id, hotel.placement)
}

spec fn are_about(rules: [Rule], state: State, field: Field) -> Bool {
  every rule in rules { state.stores(rule) and rule.field == field }
}

// Its rules are about the field, and the hotel can't meet them.
spec fn Clash.is_real(
  self,
  state: State,
  hotel_id: Str,
  placement: Placement,
  field: Field,
) -> Bool {
  are_about(@rules, state, field) and clash_at(@rules, state, hotel_id, placement)
}

// Its rules are about the field, and it names some hotels, which are just those that can't meet
// them.
spec fn Clash.is_exact(self, state: State, field: Field) -> Bool {
  are_about(@rules, state, field)
    and not @hotels.is_empty()
    and every id: Text { @hotels.has(id) == has_clash(state, id, @rules) }
}

// Looks at one field in every hotel.
pub fn on_field(state: State, field: Field) -> List<Clash> {
  // No hotel is missed, and there's no false alarm.
  claim result.is_empty() == every id: Text { not is_stuck(state, id, field) }

  // A clash names every hotel that has it, so it's gone once those are let off.
  claim every clash in result { clash.is_exact(state, field) }

  // Unless the search was cut short, every such hotel is named.
  claim result.size > max_reported or every id: Text {
    if is_stuck(state, id, field) {
      any clash in result { clash.hotels.has(id) }
    }
  }

  by_source = state.rules_on(field).group_by(rule => rule.source)
  prove are_grouped(by_source, state, field)
  contested = contested_placements(state, field, by_source)

  // A hotel that's named in one clash isn't searched for another.
  var found = List<Clash>(), named = Set<Text>()

  // A hotel that needs no allowance stands for all those with its placement and whole waivers.
  var cleared = Set<(Placement, List<Text>)>()
  for row in state.hotels.all() {
    invariant every clash in found { clash.is_exact(state, field) }
    invariant every other in named {
      any clash in found { clash.hotels.has(other) }
    }

    invariant every other: Text {
      if is_stuck(state, other, field) and _rest.rows_left().get(other) is none { named.has(other) }
    }

    invariant every seen in cleared { is_clear(state, field, seen.0, seen.1) }

    (id, placement) = (row.key(), row.value().placement)
    if not contested.has(placement) or named.has(id) { continue }

    rules = inherited(by_source, placement)
    waived = state.waived_among(id, rules)
    situation = (placement, lifted_ids(rules, waived))
    prove are_waived(situation.1, state, id, placement, field)
    if cleared.has(situation) { continue }

    proof unmet_just_when_stuck(rules, state, id, placement, field)
    if clashing_rules(rules, state, id, placement) is some(blamed) {
      proof waivers_add_no_clash(blamed, state, id)
      hotels = hotels_with_clash(state, blamed)
      prove hotels.has(id) and are_about(blamed, state, field)
      named.extend(hotels)
      found.push(Clash { rules: blamed, hotels })
      if found.size > max_reported { break }
    } else if rules.all(rule => waived.get(rule.id)?.allow is none) {
      proof alike_hotels_are_clear(state, field, id, placement, situation.1)
      cleared.add(situation)
    }
  }

  found
}

// If the hotel can't meet these rules, returns just enough of them to show it.
fn clashing_rules(rules: [Rule], state: State, id: Str, placement: Placement) -> List<Rule>? {
  claim if come_with(rules, placement) { (result is not none) == are_unmet(rules, state, id) }
  claim if result is some(blamed) {
    clash_at(blamed, state, id, placement) and every rule in blamed { is_among(rule, rules) }
  }

  binding = in_force(rules, placement, state.waived_among(id, rules), none)
  proof impossible_just_when_unmet(binding, rules, state, id)
  terms = try clashing_terms(binding)
  blamed = terms.map(term => term.rule)
  prove are_terms(terms, blamed, state, id)
  blamed
}

fn lifted_ids(rules: [Rule], waived: Waived) -> List<Text> {
  rules.filter_map(rule => if is_lifted_in(waived, rule) { some(rule.id) } else { none })
}

fn is_lifted_in(waived: Waived, rule: Rule) -> Bool {
  waived.get(rule.id) is some(scope) and scope.is_whole()
}

fn inherited(by_source: Map<Source, List<Rule>>, placement: Placement) -> List<Rule> {
  claim every rule: Rule {
    is_among(rule, result) == any source: Source {
      placement.inherits_from(source) and by_source.get(source) is some(own) and is_among(rule, own)
    }
  }

  placement.sources().flat_map(source => by_source.get(source) else [])
}

// Returns the hotels' placements whose rules clash before any waiver. A waiver never forbids
// anything, so the other hotels can comply, however many waivers they have.
fn contested_placements(
  state: State,
  field: Field,
  by_source: Map<Source, List<Rule>>,
) -> Set<Placement> {
  claim if are_grouped(by_source, state, field) {
    every id: Text {
      if state.hotels.row(id) is some(hotel) and cannot_comply(state, id, hotel.placement, field) {
        result.has(hotel.placement)
      }
    }
  }

  var seen = Set<Placement>(), contested = Set<Placement>()
  for row in state.hotels.all() {
    invariant if are_grouped(by_source, state, field) {
      every placement in seen {
        contested.has(placement)
          or every id: Text { not cannot_comply(state, id, placement, field) }
      }
    }

    invariant every id: Text {
      if state.hotels.row(id) is some(hotel) and _rest.rows_left().get(id) is none {
        seen.has(hotel.placement)
      }
    }

    placement = row.value().placement
    if seen.has(placement) { continue }
    seen.add(placement)
    if clash_as_set(inherited(by_source, placement)) { contested.add(placement) }
  }

  contested
}

// `rules` have to clash as they were set.
fn hotels_with_clash(state: State, rules: [Rule]) -> List<Text> {
  claim if cannot_be_met(rules) {
    every id: Text { result.has(id) == has_clash(state, id, rules) }
  }

  essential = essential_rules(rules)
  var hotels = List<Text>()
  for row in state.hotels.all() {
    invariant if cannot_be_met(rules) {
      every id: Text {
        hotels.has(id) == (has_clash(state, id, rules) and _rest.rows_left().get(id) is none)
      }
    }

    if shares_clash(rules, essential, state, row.key(), row.value().placement) {
      hotels.push(row.key())
    }
  }

  hotels
}

// Returns the rules without which the rest can be met. That's usually all of a clash's, but one may
// take more rules to show in a hotel that has an allowance.
fn essential_rules(rules: [Rule]) -> List<Rule> {
  claim every rule in result { is_among(rule, rules) and is_essential(rule, rules) }

  rules.filter(rule => not clash_without(rule, rules))
}

fn clash_without(dropped: Rule, rules: [Rule]) -> Bool {
  claim result or is_essential(dropped, rules)

  clash_as_set(rules.filter(rule => rule.id != dropped.id))
}

// Only a hotel's allowances, or its waivers of rules that aren't essential, call for another
// search.
fn shares_clash(
  rules: [Rule],
  essential: [Rule],
  state: State,
  id: Str,
  placement: Placement,
) -> Bool {
  claim if cannot_be_met(rules)
      and every rule in essential { is_among(rule, rules) and is_essential(rule, rules) } {
    result == clash_at(rules, state, id, placement)
  }

  sources = placement.sources()
  if not rules.all(rule => sources.has(rule.source)) { return false }

  waived = state.waived_among(id, rules)
  if waived.is_empty() { return true }
  if essential.any(rule => is_lifted_in(waived, rule)) { return false }

  binding = in_force(rules, placement, waived, none)
  proof impossible_just_when_unmet(binding, rules, state, id)
  is_clash(binding)
}

// Looks at one field of one hotel.
pub fn on_field_in(state: State, id: Str, field: Field) -> List<Clash> {
  claim result.is_empty() == not is_stuck(state, id, field)
  claim every clash in result {
    clash.hotels == [Text(id)]
      and are_about(clash.rules, state, field)
      and has_clash(state, id, clash.rules)
  }

  hotel = state.hotels.get(id) else return []
  rules = hotel.placement.sources().flat_map(source => state.own_rules(source, field))
  proof unmet_just_when_stuck(rules, state, id, hotel.placement, field)
  blamed = clashing_rules(rules, state, id, hotel.placement) else return []
  [Clash { rules: blamed, hotels: [id] }]
}

// Looks at every field of one hotel, as it would be if it had this placement.
pub fn in_hotel(state: State, id: Str, placement: Placement) -> List<Clash> {
  claim result.is_empty() == every field: Field { not cannot_comply(state, id, placement, field) }
  claim every clash in result {
    clash.hotels == [Text(id)] and any field: Field { clash.is_real(state, id, placement, field) }
  }

  claim result.size > max_reported or every field: Field {
    if cannot_comply(state, id, placement, field) {
      any clash in result { clash.is_real(state, id, placement, field) }
    }
  }

  by_field = state.binding_rules(id, placement).group_by(rule => rule.field)
  prove every field: Field {
    if cannot_comply(state, id, placement, field) { by_field.has(field) }
  }

  prove every field, binding in by_field { are_binding(binding, state, id, placement, field) }
  var found = List<Clash>()
  for field, binding in by_field {
    invariant found.is_empty() or any other: Field { cannot_comply(state, id, placement, other) }
    invariant every clash in found {
      clash.hotels == [Text(id)] and any other: Field { clash.is_real(state, id, placement, other) }
    }

    invariant every other: Field {
      if cannot_comply(state, id, placement, other) and not _rest.has(other) {
        any clash in found { clash.is_real(state, id, placement, other) }
      }
    }

    proof unmet_just_when_stuck(binding, state, id, placement, field)
    blamed = clashing_rules(binding, state, id, placement) else continue
    found.push(Clash { rules: blamed, hotels: [id] })
    if found.size > max_reported { break }
  }

  found
}
