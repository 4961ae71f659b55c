// Granting, carrying and ending waivers. These may fail after an edit, so call them inside a
// change, which then saves nothing.
import error
import server/saved_state { Tx }
import ./clashes
import ./grants { Grant }
import ./inheritance { Placement }
import ./refusal { refuse_any }
import ./rules { Rule, declared_kind }
import ./state { State, Waiver }
import ./values { Kind }

// The rule needn't bind the hotel yet, so that a chain can clear the way for a rebranding. This may
// replace a waiver that went further, so look for a clash afterward.
pub fn grant(edit state: State, tx: Tx, hotel_id: Str, rule: Rule, asked: Grant) -> Waiver {
  // It's the hotel's one waiver of this rule, and nothing else changes for any hotel.
  claim if succeeds {
    identical(state.waivers.row((hotel_id, rule.id)), some(result))
      and state.waivers.differs_only_at(old state.waivers, (hotel_id, rule.id))
      and identical(state.standards, old state.standards)
      and asked.is_written_as(result.scope)
  }

  claim if rule.restriction is :kind(_) { fails } else if asked.allow is none { succeeds }

  if rule.restriction is :kind(_) {
    fail error.new(422, "A field's kind can't be waived.", code: "not_waivable")
  }

  scope = asked.scope(rule.restriction, kind_under(state, rule))
  waiver = Waiver { reason: asked.reason, granted_by: tx.user_id, granted_at: tx.now, scope }
  state.waivers.put((hotel_id, rule.id), waiver)
  waiver
}

// This is the kind that the rule's own values would have to suit.
fn kind_under(state: State, rule: Rule) -> Kind {
  declared_kind(state.own_rules(rule.source, rule.field))
    else declared_kind(state.own_rules(:group, rule.field))
    else panic("a rule's own source or the group gives its field a kind")
}

// Gives the rule with id `to` each waiver that `from` has, as it was granted.
pub fn carry(edit state: State, from: Str, to: Str) {
  claim state.waivers.has_same_origin(old state.waivers)
  claim every hotel_id: Text, id: Text {
    identical(
      state.waivers.row((hotel_id, id)),
      if id == to and (old state.waivers).row((hotel_id, from)) is not none {
        (old state.waivers).row((hotel_id, from))
      } else {
        (old state.waivers).row((hotel_id, id))
      },
    )
  }

  let_off = state.hotels_let_off(from)
  for count, hotel in let_off {
    invariant every hotel_id: Text, id: Text {
      identical(
        state.waivers.row((hotel_id, id)),
        if id == to and let_off[..count].has(hotel_id) {
          (old state.waivers).row((hotel_id, from))
        } else {
          (old state.waivers).row((hotel_id, id))
        },
      )
    }

    waiver = state.waivers.get((hotel, from)) else panic("the hotel was just found by this waiver")
    state.waivers.put((hotel, to), waiver)
  }
}

pub fn revoke(edit state: State, hotel_id: Str, rule_id: Str) {
  claim if succeeds {
    state.waivers.row((hotel_id, rule_id)) is none
      and state.waivers.differs_only_at(old state.waivers, (hotel_id, rule_id))
  }

  hotel = error.found(state.hotels.get(hotel_id))
  if not state.waivers.has((hotel_id, rule_id)) { fail error.not_found() }
  state.waivers.remove((hotel_id, rule_id))
  refuse_any(clashes.in_hotel(state, hotel_id, hotel.placement))
}

// A hotel loses its waivers from a chain or a country that it leaves, so that they don't come back
// unnoticed if it returns. Returns their rules' ids.
pub fn ended_by_move(state: State, hotel_id: Str, from: Placement, to: Placement) -> List<Text> {
  claim every id: Text {
    result.has(id)
      == (state.waivers.row((hotel_id, id)) is not none
        and state.standards.row(id) is some(rule)
        and from.inherits_from(rule.source)
        and not to.inherits_from(rule.source))
  }

  left = from.sources().filter(source => not to.sources().has(source))
  left.flat_map(source => state.rule_ids_of(source)).filter(id => state.waivers.has((hotel_id, id)))
}

// Ends the waivers that a preview of this move lists, and returns their rules' ids.
pub fn end_on_move(edit state: State, hotel_id: Str, from: Placement, to: Placement) -> List<Text> {
  claim result == ended_by_move(old state, hotel_id, from, to)
  claim every hotel: Text, id: Text {
    identical(
      state.waivers.row((hotel, id)),
      if hotel == hotel_id and result.has(id) {
        none
      } else {
        (old state.waivers).row((hotel, id))
      },
    )
  }

  ended = ended_by_move(state, hotel_id, from, to)
  for rule_id in ended { state.waivers.remove((hotel_id, rule_id)) }

  ended
}
