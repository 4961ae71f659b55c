// These break each rule in `State.rules` on purpose. The routes never do, so nothing else would
// notice if one were weakened.

// Returns whether the rules let `user_id` make this edit. Only "admin" is an administrator.
fn is_allowed(user_id: Str, make_edit: fn(edit State)) -> Bool {
  before = State {}
  role = if user_id == "admin" { administrator_role } else { 0 }
  var after = copy before, tx = saved_state.fake_tx(user_id, Moment.epoch(), role)
  make_edit(edit after)
  saved_state.run_rules(before, after, edit tx)
  tx.broken_rule is none
}

const paris = Hotel { name: "Paris", placement: Placement { chain: "lux", country: "fr" } }

test "only administrators change catalogs, hotels and appointments" {
  user = each("admin", "stranger", "")
  may = user == "admin"
  expect is_allowed(user, state => state.entries.put(("types", "spa"), Entry { name: "Spa" }))
    == may
  expect is_allowed(user, state => state.hotels.put("paris", Hotel { ..paris, name: "Ritz" }))
    == may
  expect is_allowed(user, state => state.appointments.put((user, "chain:lux"), Appointment {}))
    == may
}
