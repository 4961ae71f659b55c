// What it means to loosen rules, and why that harms no hotel.
part of amending

// The rule with this id is new, and loosens one that its source had on the same field. The hotel
// has the very waiver that it had of that one.
spec fn is_carried(before: State, after: State, hotel_id: Str, id: Str) -> Bool {
  before.standards.row(id) is none and after.standards.row(id) is some(new) and any former: Rule {
    before.stores(former)
      and former.source == new.source
      and former.field == new.field
      and is_looser(new.restriction, former.restriction)
      and identical(after.waivers.row((hotel_id, id)), before.waivers.row((hotel_id, former.id)))
  }
}

spec fn is_same_or_looser(new: Restriction, former: Restriction) -> Bool {
  new == former or is_looser(new, former)
}

// Each restriction is one that the source has on this field, or loosens one.
spec fn tightens_nothing(
  state: State,
  source: Source,
  field: Field,
  wanted: [Restriction],
) -> Bool {
  every restriction in wanted {
    any former: Rule {
      state.stores(former)
        and former.source == source
        and former.field == field
        and is_same_or_looser(restriction, former.restriction)
    }
  }
}

// Wherever a hotel is placed, each rule that binds it is the same as one that did, or looser, and
// has any waiver that that one had, with the same scope.
spec fn is_no_stricter(before: State, after: State) -> Bool {
  every rule: Rule, hotel_id: Text, placement: Placement {
    if after.binds(rule, hotel_id, placement) {
      any former: Rule {
        before.binds(former, hotel_id, placement)
          and former.field == rule.field
          and is_same_or_looser(rule.restriction, former.restriction)
          and (before.scope(hotel_id, former.id) is none
            or identical(after.scope(hotel_id, rule.id), before.scope(hotel_id, former.id)))
      }
    }
  }
}

// Since `earlier`, a rule that loosens `former` has been added, and given that one's waivers.
proof fn carrying_is_no_stricter(
  before: State,
  earlier: State,
  after: State,
  new: Rule,
  former: Rule,
) {
  require is_no_stricter(before, earlier), earlier.keeps_rules_under_their_ids()
  require before.stores(former), former.source == new.source, former.field == new.field
  require is_looser(new.restriction, former.restriction), earlier.standards.row(new.id) is none
  require every id: Text {
    identical(
      after.standards.row(id),
      if id == new.id { some(new) } else { earlier.standards.row(id) },
    )
  }

  require every hotel_id: Text, id: Text {
    id == new.id or identical(after.scope(hotel_id, id), earlier.scope(hotel_id, id))
  }

  require every hotel_id: Text {
    before.scope(hotel_id, former.id) is none
      or identical(after.scope(hotel_id, new.id), before.scope(hotel_id, former.id))
  }

  claim is_no_stricter(before, after)
}

// Then a record fails only on a field where it did, and there's no new clash, under any chain.
pub proof fn loosening_does_no_harm(
  before: State,
  after: State,
  hotel_id: Text,
  placement: Placement,
  field: Field,
  id: Text,
  record: Record,
) {
  require is_no_stricter(before, after)

  claim every rule: Rule {
    if after.binds(rule, hotel_id, placement)
        and record.breaks(id, rule, after.scope(hotel_id, rule.id)) {
      any former: Rule {
        before.binds(former, hotel_id, placement)
          and former.field == rule.field
          and record.breaks(id, former, before.scope(hotel_id, former.id))
      }
    }
  }

  claim if cannot_comply(after, hotel_id, placement, field) {
    cannot_comply(before, hotel_id, placement, field)
  }
}

// Every rule is still there, and any other waiver was carried.
spec fn only_adds(before: State, after: State) -> Bool {
  (every id: Text {
    before.standards.row(id) is none or identical(after.standards.row(id), before.standards.row(id))
  })
    and every hotel_id: Text, id: Text {
      identical(after.waivers.row((hotel_id, id)), before.waivers.row((hotel_id, id)))
        or is_carried(before, after, hotel_id, id)
    }
}

// Since `added`, some of the rules from `before` have gone with their waivers, and that's all.
spec fn only_removes(before: State, added: State, after: State) -> Bool {
  every hotel_id: Text, id: Text {
    (identical(after.standards.row(id), added.standards.row(id))
        and identical(after.waivers.row((hotel_id, id)), added.waivers.row((hotel_id, id))))
      or (before.standards.row(id) is not none
        and after.standards.row(id) is none
        and after.waivers.row((hotel_id, id)) is none)
  }
}
