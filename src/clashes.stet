// Finds the hotels that have a required field with no possible value.
import ./combination { clashing_rules }
import ./inheritance { Placement, in_force }
import ./rules { Field, Rule }
import ./state { State }

// Rules about one field that can't all be met, and the hotels that they bind.
pub data Clash { rules: List<Rule>, hotels: List<Text> }

// A search stops once it has found more than this, since other writers are waiting.
pub const max_reported = 20

// Looks at one field in every hotel.
pub fn on_field(state: State, field: Field) -> List<Clash> {
  by_source = state.rules_on(field).group_by(rule => rule.source)
  var found = List<Clash>(), cleared = Set<Placement>()
  for row in state.hotels.all() {
    (id, placement) = (row.key(), row.value().placement)
    if cleared.has(placement) { continue }

    inherited = placement.sources().flat_map(source => by_source.get(source) else [])
    binding = in_force(inherited, placement, [])
    if edit found.first_where(clash => clash.is_within(binding)) is some(known) {
      known.hotels.push(id)
    } else if clashing_rules(binding) is some(named) {
      found.push(Clash { rules: named, hotels: [id] })
      if found.size > max_reported { break }
    } else {
      cleared.add(placement)
    }
  }

  found
}

fn Clash.is_within(self, binding: [Rule]) -> Bool {
  @rules.all(named => binding.any(rule => rule.id == named.id))
}

// Looks at every field of one hotel, as it would be if it had this placement.
pub fn in_hotel(state: State, id: Str, placement: Placement) -> List<Clash> {
  var found = List<Clash>()
  for _, binding in state.binding_rules(id, placement).group_by(rule => rule.field) {
    found.push(Clash { rules: clashing_rules(binding) else continue, hotels: [id] })
    if found.size > max_reported { break }
  }

  found
}
