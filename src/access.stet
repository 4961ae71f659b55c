// Who may do what. Routes that are only for administrators take an `http.Staff` instead.
import error
import server/http
import server/saved_state { Tx }
import ./rules { Rule, Source }
import ./state { State, administrator_role }

// Someone who holds a post. Any of them may read the group's standards and its list of hotels.
pub check Viewer { id: Text, role: Int }

pub fn viewer_for(state: State, caller: http.SignedIn<Text>) -> Viewer {
  admit(state, caller.id, caller.role)
}

fn admit(state: State, id: Str, role: Int) -> Viewer {
  if role < administrator_role and state.appointments.count_under(id) == 0 {
    fail error.forbidden("An administrator has to appoint you first.", code: "not_appointed")
  }

  Viewer { id, role }
}

// Fails unless the change's author may set and waive this source's rules.
pub fn check_governs(state: State, tx: Tx, source: Source) {
  if tx.role < administrator_role and not state.holds(tx.user_id, :office(source)) {
    fail error.forbidden("Only a rule's own source can change or waive it.", code: "not_yours")
  }
}

pub fn governed_rule(state: State, tx: Tx, rule_id: Str) -> Rule {
  rule = error.found(state.standards.get(rule_id))
  check_governs(state, tx, rule.source)
  rule
}
