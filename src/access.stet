// Who may do what. Routes that are only for administrators take an `http.Staff` instead.
import error
import server/http
import server/private_rows { Private, Reader }
import server/saved_state { Tx }
import ./compliance { Record }
import ./inheritance { Placement }
import ./names { Slug }
import ./rules { Rule, Source }
import ./state { State, administrator_role }

// Anyone who holds a post may read the group's standards, hotels and waivers.
pub fn check_appointed(state: State, caller: http.SignedIn<Text>) {
  if caller.role < administrator_role and state.appointments.count_under(caller.id) == 0 {
    fail error.forbidden("An administrator has to appoint you first.", code: "not_appointed")
  }
}

// Fails unless the change's author may set and waive this source's rules.
pub fn check_governs(state: State, tx: Tx, source: Source) {
  if tx.role < administrator_role and not state.holds(tx.user_id, :office(source)) {
    fail error.forbidden("Only a rule's own source can change or waive it.", code: "not_yours")
  }
}

pub fn governed_rule(state: State, tx: Tx, rule_id: Str) -> Rule {
  rule = error.found(state.standards.get(rule_id))
  check_governs(state, tx, rule.source)
  rule
}

// Someone who may read one hotel's records: an administrator, or a manager of the hotel, its chain
// or its country.
pub check Overseer {
  pub readonly hotel_id: Slug,
  pub readonly placement: Placement,
  reader: Reader,
}

// This spells out each post, so that a slip in `holds` or `sources` can't change it too. No route
// saves a "group" appointment, since an administrator has a role instead.
pub spec fn oversees(state: State, caller: http.SignedIn<Text>, hotel_id: Slug) -> Bool {
  state.hotels.row(hotel_id) is some(hotel)
    and (caller.role >= administrator_role
      or is_appointed(state, caller.id, "group")
      or is_appointed(state, caller.id, "hotel:{hotel_id}")
      or is_appointed(state, caller.id, "country:{hotel.placement.country}")
      or (hotel.placement.chain is some(chain) and is_appointed(state, caller.id, "chain:{chain}")))
}

spec fn is_appointed(state: State, person: Str, post: Str) -> Bool {
  state.appointments.row((person, post)) is not none
}

pub fn overseer_for(state: State, caller: http.SignedIn<Text>, hotel_id: Slug) -> Overseer {
  claim succeeds == oversees(state, caller, hotel_id)
  claim if succeeds {
    result.hotel_id == hotel_id and state.hotels.row(hotel_id)?.placement == result.placement
  }

  claim if succeeds { result.reader.owner == hotel_id }

  check_appointed(state, caller)
  hotel = error.found(state.hotels.get(hotel_id))
  is_allowed = caller.role >= administrator_role
    or state.holds(caller.id, :hotel(hotel_id))
    or hotel.placement.sources().any(source => state.holds(caller.id, :office(source)))
  if not is_allowed {
    fail error.forbidden("You don't oversee this hotel.", code: "not_yours")
  }

  Overseer { hotel_id, placement: hotel.placement, reader: private_rows.read_as(hotel_id) }
}

// For a reply that others get too, without the part that depends on the hotel's records.
pub fn overseer_if_allowed(state: State, caller: http.SignedIn<Text>, hotel_id: Slug) -> Overseer? {
  claim (result is not none) == oversees(state, caller, hotel_id)
  claim if result is some(overseer) { overseer.hotel_id == hotel_id }

  overseer_for(state, caller, hotel_id) catch _ { none }
}

pub spec fn Overseer.sees(self, stored: Private<Record>) -> Record? { stored.read(@reader) }

pub fn Overseer.open(self, stored: Private<Record>) -> read Record {
  stored.read(@reader) else panic("a route reached for another hotel's record")
}

// Someone who may edit one hotel's records: an administrator, or a manager of that hotel.
pub check Keeper { pub readonly hotel_id: Slug, pub readonly placement: Placement }

pub fn keeper_for(state: State, tx: Tx, hotel_id: Slug) -> Keeper {
  claim succeeds
    == (state.hotels.row(hotel_id) is not none
      and (tx.role >= administrator_role or is_appointed(state, tx.user_id, "hotel:{hotel_id}")))
  claim if succeeds {
    result.hotel_id == hotel_id and state.hotels.row(hotel_id)?.placement == result.placement
  }

  if tx.role < administrator_role and not state.holds(tx.user_id, :hotel(hotel_id)) {
    fail error.forbidden("You don't manage this hotel.", code: "not_yours")
  }

  Keeper { hotel_id, placement: error.found(state.hotels.get(hotel_id)).placement }
}
