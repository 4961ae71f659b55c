// Finds the hotels that have a required field with no possible value.
import ./combination { clashing_rules }
import ./inheritance { Placement, in_force }
import ./rules { Field, Rule }
import ./state { State }

// Rules about one field that can't all be met, and the hotels that they bind.
pub data Clash { rules: List<Rule>, hotels: List<Text> }

// A search stops once it has found more than this, since other writers are waiting.
pub const max_reported = 20

// Looks at one field in every hotel.
pub fn on_field(state: State, field: Field) -> List<Clash> {
  by_source = state.rules_on(field).group_by(rule => rule.source)
  waived_by_hotel = waivers_on(state, field)

  // Hotels with the same placement and waivers have the same rules, so one stands for them all.
  var found = List<Clash>(), cleared = Set<(Placement, List<Text>)>()
  for row in state.hotels.all() {
    (id, placement) = (row.key(), row.value().placement)
    waived = waived_by_hotel.get(id) else []
    situation = (placement, copy waived)
    if cleared.has(situation) { continue }

    inherited = placement.sources().flat_map(source => by_source.get(source) else [])
    binding = in_force(inherited, placement, waived)
    if edit found.first_where(clash => clash.is_within(binding)) is some(known) {
      known.hotels.push(id)
    } else if clashing_rules(binding) is some(named) {
      found.push(Clash { rules: named, hotels: [id] })
      if found.size > max_reported { break }
    } else {
      cleared.add(situation)
    }
  }

  found
}

// Returns the ids of this field's waived rules, by hotel.
fn waivers_on(state: State, field: Field) -> Map<Text, List<Text>> {
  var waived = Map<Text, List<Text>>()
  for rule in state.rules_on(field) {
    for hotel_id in state.hotels_let_off(rule.id) {
      waived.get_or_insert(hotel_id, []).push(rule.id)
    }
  }

  waived
}

fn Clash.is_within(self, binding: [Rule]) -> Bool {
  @rules.all(named => binding.any(rule => rule.id == named.id))
}

// Looks at every field of one hotel, as it would be if it had this placement.
pub fn in_hotel(state: State, id: Str, placement: Placement) -> List<Clash> {
  var found = List<Clash>()
  for _, binding in state.binding_rules(id, placement).group_by(rule => rule.field) {
    found.push(Clash { rules: clashing_rules(binding) else continue, hotels: [id] })
    if found.size > max_reported { break }
  }

  found
}
