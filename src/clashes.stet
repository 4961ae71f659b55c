// Finds the hotels that have a required field with no possible value.
import ./combination { clashing_rules, is_impossible }
import ./inheritance { Placement, in_force }
import ./rules { Field, Rule, is_among }
import ./state { State }
import ./values { Value }

// Rules about one field that can't all be met, and the hotels that they bind.
pub data Clash { rules: List<Rule>, hotels: List<Text> }

// A search stops once it has found more than this, since other writers are waiting.
pub const max_reported = 20

// With this placement, the hotel has to give the field a value, and there's none that it can give.
pub spec fn cannot_comply(state: State, hotel_id: Str, placement: Placement, field: Field) -> Bool {
  (any rule: Rule {
    state.binds(rule, hotel_id, placement) and rule.field == field and rule.restriction is :required
  })
    and every value: Value {
      any rule: Rule {
        state.binds(rule, hotel_id, placement)
          and rule.field == field
          and not rule.restriction.permits(value)
      }
    }
}

// These rules about the field all bind the hotel, and they can't all be met.
spec fn Clash.is_real(
  self,
  state: State,
  hotel_id: Str,
  placement: Placement,
  field: Field,
) -> Bool {
  is_impossible(@rules) and every rule in @rules {
    state.binds(rule, hotel_id, placement) and rule.field == field
  }
}

// Looks at one field in every hotel.
pub fn on_field(state: State, field: Field) -> List<Clash> {
  by_source = state.rules_on(field).group_by(rule => rule.source)
  waived_by_hotel = waivers_on(state, field)

  // Hotels with the same placement and waivers have the same rules, so one stands for them all.
  var found = List<Clash>(), cleared = Set<(Placement, List<Text>)>()
  for row in state.hotels.all() {
    (id, placement) = (row.key(), row.value().placement)
    waived = waived_by_hotel.get(id) else []
    situation = (placement, copy waived)
    if cleared.has(situation) { continue }

    inherited = placement.sources().flat_map(source => by_source.get(source) else [])
    binding = in_force(inherited, placement, waived)
    if edit found.first_where(clash => clash.is_within(binding)) is some(known) {
      known.hotels.push(id)
    } else if clashing_rules(binding) is some(named) {
      found.push(Clash { rules: named, hotels: [id] })
      if found.size > max_reported { break }
    } else {
      cleared.add(situation)
    }
  }

  found
}

// Returns the ids of this field's waived rules, by hotel.
fn waivers_on(state: State, field: Field) -> Map<Text, List<Text>> {
  var waived = Map<Text, List<Text>>()
  for rule in state.rules_on(field) {
    for hotel_id in state.hotels_let_off(rule.id) {
      waived.get_or_insert(hotel_id, []).push(rule.id)
    }
  }

  waived
}

fn Clash.is_within(self, binding: [Rule]) -> Bool {
  @rules.all(named => binding.any(rule => rule.id == named.id))
}

// Looks at every field of one hotel, as it would be if it had this placement.
pub fn in_hotel(state: State, id: Str, placement: Placement) -> List<Clash> {
  claim result.is_empty() == every field: Field { not cannot_comply(state, id, placement, field) }
  claim every clash in result {
    clash.hotels == [Text(id)] and any field: Field { clash.is_real(state, id, placement, field) }
  }

  claim result.size > max_reported or every field: Field {
    if cannot_comply(state, id, placement, field) {
      any clash in result { clash.is_real(state, id, placement, field) }
    }
  }

  by_field = state.binding_rules(id, placement).group_by(rule => rule.field)
  prove every field: Field {
    if cannot_comply(state, id, placement, field) { by_field.has(field) }
  }

  prove every field, binding in by_field { are_binding(binding, state, id, placement, field) }
  var found = List<Clash>()
  for field, binding in by_field {
    invariant found.is_empty() or any other: Field { cannot_comply(state, id, placement, other) }
    invariant every clash in found {
      clash.hotels == [Text(id)] and any other: Field { clash.is_real(state, id, placement, other) }
    }

    invariant every other: Field {
      if cannot_comply(state, id, placement, other) and not _rest.has(other) {
        any clash in found { clash.is_real(state, id, placement, other) }
      }
    }

    proof impossible_just_when_stuck(binding, state, id, placement, field)
    found.push(Clash { rules: clashing_rules(binding) else continue, hotels: [id] })
    if found.size > max_reported { break }
  }

  found
}

spec fn are_binding(
  rules: [Rule],
  state: State,
  hotel_id: Str,
  placement: Placement,
  field: Field,
) -> Bool {
  every rule: Rule {
    is_among(rule, rules) == (state.binds(rule, hotel_id, placement) and rule.field == field)
  }
}

proof fn impossible_just_when_stuck(
  rules: [Rule],
  state: State,
  hotel_id: Str,
  placement: Placement,
  field: Field,
) {
  require are_binding(rules, state, hotel_id, placement, field)
  claim is_impossible(rules) == cannot_comply(state, hotel_id, placement, field)
}
