// The check, made on every write, that no hotel is left with a required field and no possible
// value. It only looks at what the change touched, which is proved to be enough.
import ./clashes { is_stuck }
import ./rules { Field, Rule }
import ./scopes { forbids }
import ./state { State }
import ./values { Value }

spec fn all_can_comply(state: State) -> Bool {
  every hotel_id: Text, field: Field { not is_stuck(state, hotel_id, field) }
}

// A new server starts out like this, and `State.rules` claims that each change keeps it so.
pub spec fn is_sound(state: State) -> Bool {
  all_can_comply(state) and state.keeps_rules_under_their_ids()
}

// These are the start and the end of one change, as the store passes them to `State.rules`.
pub spec fn is_one_change(before: State, after: State) -> Bool {
  after.hotels.has_same_origin(before.hotels)
    and after.standards.has_same_origin(before.standards)
    and after.waivers.has_same_origin(before.waivers)
}

pub fn adds_no_clash(before: State, after: State) -> Bool {
  claim if is_one_change(before, after)
      and is_sound(before)
      and after.keeps_rules_under_their_ids() {
    result == all_can_comply(after)
  }

  AtRisk { fields, hotel_ids, hotel_fields } = at_risk(before, after)
  prove every hotel_id: Text, field: Field {
    if is_one_change(before, after)
        and after.keeps_rules_under_their_ids()
        and is_stuck(after, hotel_id, field)
        and not fields.has(field)
        and not hotel_ids.has(hotel_id)
        and not hotel_fields.has((hotel_id, field)) {
      is_stuck(before, hotel_id, field)
    }
  } by {
    was_stuck_already(before, after, hotel_id, field)
  }

  fields.all(field => clashes.on_field(after, field).is_empty())
    and hotel_ids.all(id => can_comply(after, id))
    and hotel_fields.all(((id, field)) => clashes.on_field_in(after, id, field).is_empty())
}

fn can_comply(state: State, hotel_id: Str) -> Bool {
  claim result == every field: Field { not is_stuck(state, hotel_id, field) }

  hotel = state.hotels.get(hotel_id) else return true
  clashes.in_hotel(state, hotel_id, hotel.placement).is_empty()
}

// Where a change may have made a clash.
type AtRisk {
  // These have gained a rule, which puts them at risk in every hotel.
  fields: Set<Field>,
  // These were saved or have lost a waiver, which puts all their fields at risk.
  hotel_ids: Set<Text>,
  // A waiver that's replaced may go less far than it did. That puts just one field of its hotel at
  // risk, which matters since a change may replace a thousand.
  hotel_fields: Set<(Text, Field)>,
}

fn at_risk(before: State, after: State) -> AtRisk {
  claim if is_one_change(before, after) {
    every id: Text {
      if after.standards.row(id) is some(rule) {
        result.fields.has(rule.field) or before.standards.row(id) == rule
      }
    }
  }

  claim if is_one_change(before, after) {
    every id: Text {
      result.hotel_ids.has(id) or after.hotels.row(id) == before.hotels.row(id)
    }
  }

  claim if is_one_change(before, after) {
    every id: Text, rule_id: Text {
      if before.waivers.row((id, rule_id)) is not none
          and after.standards.row(rule_id) is some(rule) {
        result.hotel_ids.has(id)
          or result.hotel_fields.has((id, rule.field))
          or keeps_waiver(before, after, id, rule_id)
      }
    }
  }

  var fields = Set<Field>(), hotel_ids = Set<Text>(), hotel_fields = Set<(Text, Field)>()
  _ = all_at_risk(
    before,
    after,
    field => {
      fields.add(field)
      true
    },
    id => {
      hotel_ids.add(id)
      true
    },
    (id, field) => {
      hotel_fields.add((id, field))
      true
    },
  )

  // A proof can't follow what that pass collects, so a second one confirms that it missed nothing.
  is_complete = all_at_risk(
    before,
    after,
    field => fields.has(field),
    id => hotel_ids.has(id),
    (id, field) => hotel_fields.has((id, field)),
  )
  if not is_complete { panic("both passes visit the same changes") }

  AtRisk { fields, hotel_ids, hotel_fields }
}

// The hotel's waiver of this rule has the scope that it had, or is now whole.
spec fn keeps_waiver(before: State, after: State, hotel_id: Str, rule_id: Str) -> Bool {
  after.scope(hotel_id, rule_id) is some(scope)
    and (scope.is_whole() or before.scope(hotel_id, rule_id) == scope)
}

inline fn all_at_risk(
  before: State,
  after: State,
  test_field: fn(Field) -> Bool,
  test_hotel: fn(Text) -> Bool,
  test_hotel_field: fn(Text, Field) -> Bool,
) -> Bool {
  after.standards.all_changes(before.standards, (_, _, added) => {
    if added is some(rule) { test_field(rule.field) } else { true }
  })
    and after.hotels.all_changes(before.hotels, (id, _, _) => test_hotel(id))
    and after.waivers.all_changes(before.waivers, ((id, rule_id), former, granted) => {
      waiver = granted else return not after.standards.has(rule_id) or test_hotel(id)
      if former is none or waiver.scope.is_whole() { return true }
      rule = after.standards.get(rule_id) else return true
      test_hotel_field(id, rule.field)
    })
}

// A hotel that hasn't moved, gained a rule, or lost any of a waiver is no worse off than it was.
proof fn was_stuck_already(before: State, after: State, hotel_id: Str, field: Field) {
  require after.keeps_rules_under_their_ids(), is_stuck(after, hotel_id, field)
  require after.hotels.row(hotel_id) == before.hotels.row(hotel_id)
  require every id: Text {
    if after.standards.row(id) is some(rule) and rule.field == field {
      before.standards.row(id) == rule
        and (before.waivers.row((hotel_id, id)) is none
          or keeps_waiver(before, after, hotel_id, id))
    }
  }

  claim is_stuck(before, hotel_id, field)

  // The earlier rule is equal, but it may keep its choices in another order.
  if after.hotels.row(hotel_id) is some(hotel) {
    prove every rule: Rule {
      if after.binds(rule, hotel_id, hotel.placement) and rule.field == field {
        before.standards.row(rule.id) is some(same)
          and before.binds(same, hotel_id, hotel.placement)
          and same.field == field
          and (same.restriction is :required) == (rule.restriction is :required)
          and every value: Value {
            if forbids(rule.restriction, after.scope(hotel_id, rule.id), none, value) {
              forbids(same.restriction, before.scope(hotel_id, rule.id), none, value)
            }
          }
      }
    }
  }
}
