// Who may do what. Routes that are only for administrators take an `http.Staff` instead.
import error
import server/http
import server/private_rows { Private, Reader }
import server/saved_state { Tx }
import ./compliance { Record }
import ./inheritance { Placement }
import ./names { Slug }
import ./rules { Rule, Source }
import ./state { Hotel, State, administrator_role }

// Anyone who holds a post may read the group's standards, hotels and waivers.
pub fn check_appointed(state: State, caller: http.SignedIn<Text>) {
  if caller.role < administrator_role and state.appointments.count_under(caller.id) == 0 {
    fail error.forbidden("An administrator has to appoint you first.", code: "not_appointed")
  }
}

// Fails unless the change's author may set and waive this source's rules.
pub fn check_governs(state: State, tx: Tx, source: Source) {
  if tx.role < administrator_role and not state.holds(tx.user_id, :office(source)) {
    fail error.forbidden("Only a rule's own source can change or waive it.", code: "not_yours")
  }
}

pub fn governed_rule(state: State, tx: Tx, rule_id: Str) -> Rule {
  rule = error.found(state.standards.get(rule_id))
  check_governs(state, tx, rule.source)
  rule
}

// Someone who may read one hotel's records: an administrator, or a manager of the hotel, its chain
// or its country.
pub check Overseer {
  pub readonly hotel_id: Slug,
  pub readonly placement: Placement,
  reader: Reader,
}

pub fn overseer_for(state: State, caller: http.SignedIn<Text>, hotel_id: Slug) -> Overseer {
  check_appointed(state, caller)
  hotel = error.found(state.hotels.get(hotel_id))
  oversees = caller.role >= administrator_role
    or state.holds(caller.id, :hotel(hotel_id))
    or hotel.placement.sources().any(source => state.holds(caller.id, :office(source)))
  if not oversees {
    fail error.forbidden("You don't oversee this hotel.", code: "not_yours")
  }

  Overseer { hotel_id, placement: hotel.placement, reader: private_rows.read_as(hotel_id) }
}

pub fn Overseer.open(self, stored: Private<Record>) -> read Record {
  stored.read(@reader) else panic("a route reached for another hotel's record")
}

// Fails unless the change's author may edit this hotel's records.
pub fn managed_hotel(state: State, tx: Tx, hotel_id: Slug) -> Hotel {
  if tx.role < administrator_role and not state.holds(tx.user_id, :hotel(hotel_id)) {
    fail error.forbidden("You don't manage this hotel.", code: "not_yours")
  }

  error.found(state.hotels.get(hotel_id))
}
